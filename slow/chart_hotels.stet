// Prints the chart of lively hotels, which takes minutes. Run it if every_hotel.stet finds that the
// chart is out of date:
//
//     stet build slow/chart_hotels.stet -o tmp/chart_hotels
//     tmp/chart_hotels > site/src/rules/lively_hotels.txt
import parallel
import /site/src/rules/hotel { Seed }
import /site/src/rules/liveliness { is_lively }

fn sign_for(number: Int) -> Text {
  if Seed.of(number) is some(seed) and is_lively(seed) { "#" } else { "." }
}

fn main() {
  signs = parallel.filled_by(10000, number => sign_for(number))
  for line in signs.chunks(100) { Console.print(line.join("")) }
}
