// The buttons that are on every screen.
import icons { Icon }
import ./album { Album }
import ./help { Help }
import ./scene
import ./sound

type Sheet = album | help

pub view Toolbar() {
  var open: Sheet? = none

  <nav class="toolbar" aria-label="Page">
    if scene.screen != :welcome { <span class="name">"Six Sided Frost Town"</span> }
    <Tool label="How to play" on.click={@open = :help}>
      <Icon name={icons.circle_question_mark}/>
    </Tool>
    <Tool label="Your snowflakes" on.click={@open = :album}><Icon name={icons.images}/></Tool>
    <Tool
      label={if sound.is_muted { "Turn sound on" } else { "Turn sound off" }}
      on.click={sound.toggle()}
    >
      <Icon name={if sound.is_muted { icons.volume_x } else { icons.volume_2 }}/>
    </Tool>
  </nav>
  if @open == :help { <Help on.close={@open = none}/> }
  if @open == :album { <Album on.close={@open = none}/> }
}

view Tool(label: Str, children: view(), ...button) {
  <button class="ghost icon" aria-label={label} data-tip={label} ...>children()</button>
}
