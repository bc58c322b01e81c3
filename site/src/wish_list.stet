// A bubble's wishes in words.
import ./art/charms
import ./rules/town { Town }
import ./rules/wishes { Kind }
import ./words

pub view WishList(town: Town, is_finished: Bool = false) {
  <ul class="wishes" aria-label="The sprites' wishes">
    for wish in wishes.on(town.film) {
      state = wish.state_in(town)
      <li class={state.name}>
        <Charm kind={wish.kind}/>
        <p>
          <strong>{wish.kind.title}</strong>
          if not is_finished { ": {words.what_grants(wish.kind)}" }
          <small>{words.heading_for(wish.cell)}</small>
        </p>
        <span class="state">
          if not is_finished {
            {state.name}
          } else if wish.turn_settled_in(town) is some(turn) {
            "{state.name} on turn {turn}"
          } else {
            "left open"
          }
        </span>
      </li>
    }
  </ul>
}

// The outline that marks this kind of wish on the bubble.
pub view Charm(kind: Kind) {
  <svg class="charm" viewBox="-36 -38 72 72" aria-hidden="true">
    <path d={charms.outline_of(kind)}/>
  </svg>
}
