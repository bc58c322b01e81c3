// The buttons that are on every screen.
import icons { Icon }
import ./album { Album }
import ./scene

type Sheet = album

pub view Toolbar() {
  var open: Sheet? = none

  <nav class="toolbar" aria-label="Page">
    if scene.screen != :welcome { <span class="name">"Six Sided Frost Town"</span> }
    <button
      class="ghost icon"
      aria-label="Your snowflakes"
      data-tip="Your snowflakes"
      on.click={@open = :album}
    >
      <Icon name={icons.images}/>
    </button>
  </nav>
  if @open == :album { <Album on.close={@open = none}/> }
}
