import ./outlook { Outlook }
import ./stage { Stage }
import ./tray { Tray }

view Page() {
  <main class="dark">
    <Stage/>
    <div class="panel">
      <h1>"Six Sided Frost Town"</h1>
      <Tray/>
      <Outlook/>
    </div>
  </main>
}
