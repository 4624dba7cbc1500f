import widgets/toasts
import widgets/tooltips
import ./coverage_panel { CoveragePanel }
import ./head_panel { HeadPanel }
import ./stage { Stage }

view Page() {
  <main class="app">
    <header class="bar">
      <img src="/icon.svg" alt="" width="28" height="28"/>
      <h1>"Printhead Test Page Builder"</h1>
    </header>
    <aside><HeadPanel/></aside>
    <Stage/>
    <CoveragePanel/>
    <toasts.ToastList/>
    <tooltips.Tooltips/>
  </main>
}
