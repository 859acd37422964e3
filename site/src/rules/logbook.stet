// The player's best run of each morning in each hotel. It saves trails and not times, and has the
// referee judge a trail again whenever it's read.
import codec
import json { Json }
import ./run { Mark, Run, completes }
import ./season { Morning, Shift }

pub data Logbook { trails: Map<Text, Text> = Map() }
pub Logbook is Json

fn entry_name(shift: Shift) -> Text { "{shift.seed}/{shift.day}" }

pub fn Logbook.best(self, morning: Morning) -> Run? {
  // Whatever was saved, a record calls at every room on this morning's round.
  claim if result is some(record) {
    completes(record.trail, morning.round.spots(), morning.round.kitchen)
  }

  trail = try unpack(try @trails.get(entry_name(morning.shift)))
  var replay = Run(morning.shift, morning.round.kitchen, morning.round.spots())
  for mark in trail { replay.advance(mark) }
  if replay.time() is none { none } else { replay }
}

// Saves a run if it's the morning's best so far.
pub fn Logbook.offer(edit self, morning: Morning, run: Run) {
  // A run that's unfinished or of another morning is never saved, and a slower one never replaces a
  // record.
  claim if run.time() is none or not run.is_of(morning) { identical(self, old self) }
  claim if old @best(morning) is some(record) and record.trail.size <= run.trail.size {
    identical(self, old self)
  }

  claim every name, trail in old @trails {
    name == entry_name(morning.shift) or @trails.get(name) == trail
  }

  if not run.is_of(morning) { return }
  ticks = run.time() else return
  if @best(morning) is some(record) and record.trail.size <= ticks { return }
  @trails[entry_name(morning.shift)] = pack(run.trail)
}

// The best runs from the first morning on, up to the first one that has none.
pub fn Logbook.records(self, mornings: [Morning]) -> List<Run> {
  var records = List<Run>()
  for morning in mornings { records.push(@best(morning) else return records) }
  records
}

fn pack(trail: [Mark]) -> Text {
  var bytes = List<u8>()
  for mark in trail {
    bytes.put_be16(u16.wrap(mark.x))
    bytes.put_be16(u16.wrap(mark.y))
  }

  codec.base64(bytes)
}

fn unpack(text: Str) -> List<Mark>? {
  bytes = try codec.from_base64(text)
  var trail = List<Mark>()
  for at in 0..bytes.size by 4 {
    trail.push(Mark { x: i16.wrap(try bytes.be16(at)), y: i16.wrap(try bytes.be16(at + 2)) })
  }

  trail
}
