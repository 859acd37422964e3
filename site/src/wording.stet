// How the page writes its figures.
import ./rules/skater { ticks_per_second }
import ./rules/thaw { Day }

pub fn seconds(ticks: Int) -> Text { (F64(ticks) / F64(ticks_per_second)).to_fixed(2) }

// The last morning is the spring equinox.
pub fn date(day: Day) -> Text { "Mar {13 + day}" }

expect seconds(0) == "0.00" and seconds(1563) == "31.26"
