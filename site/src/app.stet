import browser
import widgets/dialog
import widgets/shortcuts
import widgets/toasts
import widgets/tooltips
import ./building { Building }
import ./commands
import ./finished { Finished }
import ./saving
import ./scene
import ./stage { Stage }
import ./toolbar { Toolbar }
import ./welcome { Welcome }
import ./words

view Page() {
  var listener = shortcuts.Listener()
  var notices_height = 0.0

  fn press_key(event: KeyEvent) {
    if scene.screen != :building { return }
    command = @listener.press(event, commands.while_building) else return

    // A key that's held down would flick Lift on and off.
    if not (command == :lift and event.repeat) { commands.run(command) }
  }

  <main class="dark" style.--notices="{@notices_height}px" on.keydown={press_key(event)}>
    <Stage/>
    <div class="sidebar">
      <Toolbar/>
      <div class="panel">
        <Notices on.resize={@notices_height = value}/>
        match scene.screen {
          :welcome => <Welcome/>
          :building => <Building/>
          :finished => <Finished/>
        }
      </div>
    </div>
    <tooltips.Tooltips/>
    <dialog.ConfirmDialog/>
    <toasts.ToastList/>
  </main>
}

// A phone has to make room for these, so they say how high they are.
view Notices(on.resize: F64) {
  fn observe(element: HTMLElement) {
    ResizeObserver(_ => on.resize(element.get_bounding_client_rect().height)).observe(element)
  }

  <div class="notices" on.mount={observe(element)}>
    if scene.is_link_broken {
      <p class="alert warning broken-link" role="alert">
        "The town in that link couldn't be read. Part of the link may be missing."
      </p>
    }
    if saving.is_unreadable {
      <p class="alert warning" role="alert">"The saved towns couldn't be read."</p>
    } else if saving.towns_left_out is some(count) {
      <p class="alert warning" role="alert">{words.damage_report(count)}</p>
    }
  </div>
}
