// Has the head waiter skate every round of every hotel. That takes minutes, so the gate leaves it
// out. Run it after a change to the blueprint, the thaw, the skates, the head waiter or the
// judging:
//
//     stet build slow/every_hotel.stet -o tmp/every_hotel && tmp/every_hotel
import parallel
import /site/src/rules/head_waiter
import /site/src/rules/hotel { Seed }
import /site/src/rules/judging { judge }
import /site/src/rules/liveliness { is_lively }
import /site/src/rules/season { Season }
import /site/src/rules/surprise { is_charted_as_lively }
import /site/src/rules/thaw { last_day, morning_count }

const hotel_count = 9999

fn faults_of(seed: Seed) -> List<Text> {
  season = Season(seed)
  var faults = List<Text>()
  for day in 0..morning_count {
    (morning, place) = (season.morning(day), "Hotel {seed}, day {day}")
    run = head_waiter.skate_round(morning)
    if run.time() is not some(400..=2500) {
      faults.push("{place}: the head waiter doesn't finish in 8 to 50 seconds")
    }

    if judge(run.trail, morning) is none { faults.push("{place}: his run couldn't be sent") }

    frozen = morning.round.frozen_in.size
    if (day == 0 and frozen != 1) or (day == last_day and frozen != 0) {
      faults.push("{place}: {frozen.with_noun("guest is", "guests are")} frozen in")
    }
  }

  if is_charted_as_lively(seed) != is_lively(seed) {
    faults.push("Hotel {seed}: the chart of lively hotels is wrong")
  }

  faults
}

fn main() -> u8 {
  faults = parallel.filled_by(hotel_count, i => faults_of(i + 1)).flat_map(found => found)
  for fault in faults { Console.print(fault) }
  Console.print("{hotel_count} hotels, {faults.size.with_noun("fault", "faults")}")
  if faults.is_empty() { 0 } else { 1 }
}
