import widgets/tabs
import ./head_panel { HeadPanel }
import ./layout_panel { LayoutPanel }
import ./mode { Mode }
import ./trace_panel { TracePanel }

pub view Sidebar() {
  <aside>
    <tabs.Tabs
      id="modes"
      class="modes"
      aria-label="Jobs"
      items={Mode.all}
      selected={mode.current}
      on.select={mode.choose(value)}
    >
      view label(it) { {it.label} }
    </tabs.Tabs>
    <tabs.Panel id="modes" class="panel">
      match mode.current {
        :head => <HeadPanel/>
        :layout => <LayoutPanel/>
        :trace => <TracePanel/>
      }
    </tabs.Panel>
  </aside>
}
