// The rules, in the player's words.
import icons { Icon }
import widgets/dialog
import widgets/shortcuts
import ./commands
import ./legend { Legend }
import ./rules/census
import ./rules/pieces { Piece }
import ./rules/wishes
import ./tray { Emblem }
import ./wish_list { Charm }
import ./words

pub view Help(on.close) {
  <dialog.Dialog aria-label="How to play" class="help" on.close={on.close()}>
    <header>
      <h2>"How to play"</h2>
      <button class="ghost icon" aria-label="Close" on.click={on.close()}>
        <Icon name={icons.x}/>
      </button>
    </header>
    <p>
      "House as many sprites as you can, or just make something beautiful. Each tile is copied six ways, and each copy takes or fails by its own ground and neighbors. Ice only grows from ice."
    </p>
    <ul class="pieces">
      for piece in [Piece.street, :spire, :fern] {
        <li><Emblem piece={piece}/><span>{words.rule_for(piece)}</span></li>
      }
    </ul>
    <h3>"The ground"</h3>
    <Legend/>
    <h3>"When a copy fails"</h3>
    <p>
      "A spoiled copy leaves shards, and you can spend another tile to fill the gap. Any other waits as a drop of dew, and freezes by itself once it has the neighbors that it needs. A street bridges thin film when it has ice on two sides."
    </p>
    <h3>"More sprites"</h3>
    <ul>
      <li>
        <strong>"Good ground"</strong> " adds {census.ground_bonus} to each copy that it helps."
      </li>
      <li>
        <strong>"A reflection"</strong>
        " adds {census.reflection_bonus} if the same piece faces it across its arm. A tile on a spoke is its own reflection."
      </li>
      <li>
        <strong>"A knit"</strong>
        " is a tile that closes the gap between two arms. It adds 1 for each step from the center."
      </li>
    </ul>
    <h3>"The sprites' wishes"</h3>
    <p>
      "The sprites wish for three things, each in the one cell that's marked, and not in its five copies."
    </p>
    <ul class="pieces">
      for kind in wishes.Kind.all {
        <li>
          <Charm kind={kind}/>
          <span>
            <strong>{kind.title}</strong> ": {words.what_grants(kind)}."
          </span>
        </li>
      }
    </ul>
    <p>
      "A wish is granted when its piece is ice in its cell, which earns a star. It's lost, and gets a cross, when another piece is, so mind where the other copies land. Until then it's open, with a hollow star, even if a copy is waiting or spoiled there. Wishes house no sprites, and change no rank."
    </p>
    <h3>"A town to beat"</h3>
    <p>
      "More stars is better, and then more sprites. To take on a friend's town, open its link and press “Build on this bubble”. The town to beat is the best of that one and your own on the same bubble."
    </p>
    <h3>"Changing your mind"</h3>
    <p>
      "Undo takes back the latest tile. Redo puts back what you've undone, a tile at a time, until you place or lift one, or reload the page."
    </p>
    <p>
      "Lift takes back an earlier tile. Turn it on, aim at a street, spire or garden that's ice, and confirm as you would to place. All its copies go, the tile is in your hand, and the town is as if you had never placed it. Your other tiles stay, but a copy that leaned on it thaws to dew. You can't lift the first crystal, or a tile that a later one couldn't have taken without. Undo first puts back what you've just lifted, until you place a tile or reload the page."
    </p>
    <h3>"Keys"</h3>
    <p>
      "The arrows aim, and Enter places or lifts. On a touch screen, tap once to aim and again to confirm."
    </p>
    <shortcuts.Sheet commands={commands.while_building}/>
  </dialog.Dialog>
}
