import widgets/dialog
import widgets/shortcuts
import ./building { Building }
import ./commands
import ./scene
import ./stage { Stage }
import ./welcome { Welcome }

view Page() {
  var listener = shortcuts.Listener()

  fn press_key(event: KeyEvent) {
    if scene.screen != :building { return }
    if @listener.press(event, commands.while_building) is some(action) { commands.run(action) }
  }

  <main class="dark" on.keydown={press_key(event)}>
    <Stage/>
    <div class="panel">
      match scene.screen {
        :welcome => <Welcome/>
        :building => <Building/>
      }
    </div>
    <dialog.ConfirmDialog/>
  </main>
}
