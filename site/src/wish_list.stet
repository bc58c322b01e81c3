// A bubble's wishes in words.
import ./art/charms
import ./rules/town { Town }
import ./rules/wishes { Kind }
import ./words

pub view WishList(town: Town) {
  <ul class="wishes" aria-label="The sprites' wishes">
    for wish in wishes.on(town.film) {
      state = wish.state_in(town)
      <li class={state.name}>
        <Charm kind={wish.kind}/>
        <p>
          <strong>{wish.kind.title}</strong> ": {words.what_grants(wish.kind)}"
          <small>{words.heading_for(wish.cell)}</small>
        </p>
        <span class="state">{state.name}</span>
      </li>
    }
  </ul>
}

// The outline that marks this kind of wish on the bubble.
pub view Charm(kind: Kind) {
  <svg class="charm" viewBox="-36 -38 72 72" aria-hidden="true">
    <path d={charms.outline_of(kind)}/>
  </svg>
}
