import widgets/tooltips
import ./coverage_panel { CoveragePanel }
import ./stage { Stage }

view Page() {
  <main class="app">
    <header class="bar">
      <img src="/icon.svg" alt="" width="28" height="28"/>
      <h1>"Printhead Test Page Builder"</h1>
    </header>
    <Stage/>
    <CoveragePanel/>
    <tooltips.Tooltips/>
  </main>
}
