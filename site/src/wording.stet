// How the page writes its figures.
import ./rules/challenge { Challenge }
import ./rules/rating
import ./rules/run { Run }
import ./rules/skater { ticks_per_second }
import ./rules/thaw { Day }

pub const the_ghost = "the ghost"

pub fn seconds(ticks: Int) -> Text { (F64(ticks) / F64(ticks_per_second)).to_fixed(2) }

// How a run compares with the ghost's, at its finish or its latest delivery.
pub fn standing(run: Run, ghost: Run, name: Str = the_ghost) -> Text? {
  words = gap(try rating.ticks_behind(run, ghost), name: name)
  is_uneven_finish = run.time() is not none and ghost.spots.size < run.spots.size
  if is_uneven_finish { "{words}, who had one room fewer" } else { words }
}

fn gap(ticks_behind: Int, name: Str = the_ghost) -> Text {
  if ticks_behind == 0 { return "level with {name}" }
  "{seconds(ticks_behind.abs())} s {if ticks_behind < 0 { "ahead of" } else { "behind" }} {name}"
}

pub fn verdict(ticks: Int, rival: Challenge) -> Text {
  if ticks == rival.ticks() { return "A dead heat" }
  if ticks < rival.ticks() { "You win" } else { "{rival.sender()} wins" }
}

// The last morning is the spring equinox.
pub fn date(day: Day) -> Text { "Mar {13 + day}" }

expect seconds(0) == "0.00" and seconds(1563) == "31.26"
expect gap(-3) == "0.06 s ahead of the ghost" and gap(50) == "1.00 s behind the ghost"
