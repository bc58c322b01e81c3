// Checks that all three wishes can be granted on each bubble from FIRST to LAST.
//
//     stet build slow/grant_wishes.stet && tmp/grant_wishes FIRST LAST
import parallel
import /site/src/rules/film { Seed }
import /site/src/rules/genie

fn seed_in(text: Str) -> Seed? { Seed.of(try text.to_int()) }

fn main() -> u8 {
  [some(first), some(last)] = Env.args().map(arg => seed_in(arg)) else {
    Log.line("Give the seeds of the first bubble and the last.")
    return 2
  }

  var seeds = List<Seed>()
  for seed in first..=last { seeds.push(seed) }
  is_granted = parallel.map(seeds, seed => genie.earns_three_stars(seed))
  for i, seed in seeds {
    if not is_granted[i] { Console.print("No town was found for bubble {seed}.") }
  }

  Console.print(
    "{is_granted.count(it => it)} of {seeds.size} bubbles have a town with three stars."
  )
  if is_granted.has(false) { 1 } else { 0 }
}
