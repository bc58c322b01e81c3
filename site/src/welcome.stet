// The first screen.
import time
import ./rules/film { Seed }
import ./scene

pub view Welcome() {
  <h1 class="title">"Six Sided" <br/> "Frost Town"</h1>
  <p class="lead">
    "Build a town for frost sprites on a freezing soap bubble. Every tile you place is copied six ways, and each copy lands on different ground."
  </p>
  <div class="row">
    <button class="primary" on.click={scene.start(Random.below(film.seed_count))}>
      "Blow a bubble"
    </button>
    <button on.click={scene.start(todays_seed())}>"Play today's bubble"</button>
  </div>
  <p class="muted">
    "Pools of color, dust and thin spots help one copy and spoil another, so your snowflake will be nearly perfect, with a history in every flaw."
  </p>
}

// Everyone gets the same bubble on the same date, such as bubble 20270108.
fn todays_seed() -> Seed {
  today = time.date(Clock.now() + 1m * Window.utc_offset_minutes())
  today.year * 10_000 + today.month * 100 + today.day
}
