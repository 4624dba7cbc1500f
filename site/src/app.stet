import icons { Icon }
import widgets/toasts
import widgets/tooltips
import ./coverage_panel { CoveragePanel }
import ./commands
import ./editor
import ./files { ExportMenu, OpenButton }
import ./icon_button { IconButton }
import ./sidebar { Sidebar }
import ./stage { Stage }

view Page() {
  <main class="app" on.keydown={commands.press(event)}>
    <header class="bar">
      <img src="/icon.svg" alt="" width="28" height="28"/>
      <h1>"Printhead Test Page Builder"</h1>
      <IconButton label="Undo" disabled={not editor.can_undo} on.click={editor.undo()}>
        <Icon name={icons.undo_2}/>
      </IconButton>
      <IconButton label="Redo" disabled={not editor.can_redo} on.click={editor.redo()}>
        <Icon name={icons.redo_2}/>
      </IconButton>
      <OpenButton/>
      <ExportMenu/>
    </header>
    <Sidebar/>
    <Stage/>
    <CoveragePanel/>
    <toasts.ToastList/>
    <tooltips.Tooltips/>
  </main>
}
