// The hotels that "Surprise me" deals from.
import ./hotel { Seed }

// Finding a lively hotel by skating it would hold up the button, so slow/chart_hotels.stet has
// skated them all. Each line has a hundred numbers, starting from 0, and a # is a lively hotel.
const chart: [u8] = embed "lively_hotels.txt"

pub fn is_charted_as_lively(seed: Seed) -> Bool { chart[seed / 100 * 101 + seed % 100] == '#' }

pub fn choices(on_show: Seed) -> List<Seed> {
  // Any lively hotel can come up, apart from the one on show, and no other can.
  claim every seed: Seed {
    result.has(seed) == (is_charted_as_lively(seed) and seed != on_show)
  }

  var seeds = List<Seed>()
  for seed in 1..=9999 {
    if is_charted_as_lively(seed) and seed != on_show { seeds.push(seed) }
  }

  seeds
}
