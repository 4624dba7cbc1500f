import icons { Icon }
import widgets/toasts
import widgets/tooltips
import ./coverage_panel { CoveragePanel }
import ./commands
import ./editor
import ./files { ExportMenu, OpenButton }
import ./help { Help }
import ./icon_button { IconButton }
import ./messages
import ./sidebar { Sidebar }
import ./stage { Stage }

// Every message goes through the one function that leaves out repeats.
claim never uses toasts.show except [messages.show]

view Page() {
  var shows_help = false

  <main class="app" on.keydown={commands.press(event)}>
    <header class="bar">
      <img src="/icon.svg" alt="" width="28" height="28"/>
      <h1>"Printhead Test Page Builder"</h1>
      <IconButton label="Undo" disabled={not editor.can_undo} on.click={editor.undo()}>
        <Icon name={icons.undo_2}/>
      </IconButton>
      <IconButton label="Redo" disabled={not editor.can_redo} on.click={editor.redo()}>
        <Icon name={icons.redo_2}/>
      </IconButton>
      <IconButton label="Help" on.click={@shows_help = true}>
        <Icon name={icons.circle_question_mark}/>
      </IconButton>
      <OpenButton/>
      <ExportMenu/>
    </header>
    <Sidebar/>
    <Stage/>
    <CoveragePanel/>
    if @shows_help { <Help on.close={@shows_help = false}/> }
    <toasts.ToastList/>
    <tooltips.Tooltips/>
  </main>
}
