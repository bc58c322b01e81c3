// What each kind of ground does. It's read from the rules, so the two can't disagree.
import ./rules/film { Ground }
import ./rules/pieces { Piece }

table plural_of(piece: Piece) -> Str {
  :crystal => "crystals"
  :street  => "streets"
  :spire   => "spires"
  :fern    => "gardens"
}

pub view Legend() {
  <ul class="legend" aria-label="The ground">
    for ground in [Ground.rose, :gold, :dust, :thin] {
      <li>
        <i class="swatch swatch-{ground.name}"></i>
        <div>
          <strong>{ground.title}</strong>
          <p>
            for piece in Piece.all.filter(piece => pieces.helps(ground, piece)) {
              <span class="helps">
                "helps {if ground == :thin { "bridges" } else { plural_of(piece) }}"
              </span>
            }
            for piece in Piece.all.filter(piece => pieces.spoils(ground, piece)) {
              ", " <span class="spoils">"spoils {plural_of(piece)}"</span>
            }
          </p>
        </div>
      </li>
    }
  </ul>
}
