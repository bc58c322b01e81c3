// The score, and how far it is to the next rank.
import ./rules/census
import ./stars { Stars }

pub view Population(sprites: Int, stars: Int, wishes: Int) {
  live rank = census.rank_for(sprites)

  <div class="population">
    <p class="count">
      <strong>"{sprites}"</strong> if sprites == 1 { " sprite" } else { " sprites" }
    </p>
    <div class="progress">
      <p class="rank">
        "A {@rank.label}"
        if @rank.next() is some(next) { ". {next.least - sprites} more for a {next.label}" }
      </p>
      <div class="meter" aria-hidden="true">
        for step in census.Rank.all {
          next = step.next() else continue
          share = ((sprites - step.least) * 100 / (next.least - step.least)).clamp(0, 100)
          <span><i style.width="{share}%"></i></span>
        }
      </div>
      <p class="wished"><Stars count={stars} out_of={wishes}/></p>
    </div>
  </div>
}
