// The player's best run of each morning in each hotel. It saves trails and not times, and has the
// referee judge a trail again whenever it's read.
import codec
import json { Json }
import ./hotel { Seed }
import ./run { Mark, Run, completes }
import ./season { Morning }

pub data Logbook { trails: Map<Text, Text> = Map() }
pub Logbook is Json

fn entry_name(seed: Seed, morning: Morning) -> Text { "{seed}/{morning.day}" }

pub fn Logbook.best(self, seed: Seed, morning: Morning) -> Run? {
  // Whatever was saved, a record calls at every room on this morning's round.
  claim if result is some(record) {
    completes(record.trail, morning.round.spots(), morning.round.kitchen)
  }

  trail = try unpack(try @trails.get(entry_name(seed, morning)))
  var replay = Run(morning.round.kitchen, morning.round.spots())
  for mark in trail { replay.advance(mark) }
  if replay.time() is none { none } else { replay }
}

// Saves a run if it's the morning's best so far.
pub fn Logbook.offer(edit self, seed: Seed, morning: Morning, run: Run) {
  // An unfinished run is never saved, and a slower one never replaces a record.
  claim if run.time() is none { identical(self, old self) }
  claim if old @best(seed, morning) is some(record) and record.trail.size <= run.trail.size {
    identical(self, old self)
  }

  claim every name, trail in old @trails {
    name == entry_name(seed, morning) or @trails.get(name) == trail
  }

  ticks = run.time() else return
  if @best(seed, morning) is some(record) and record.trail.size <= ticks { return }
  @trails[entry_name(seed, morning)] = pack(run.trail)
}

// The best runs from the first morning on, up to the first one that has none.
pub fn Logbook.records(self, seed: Seed, mornings: [Morning]) -> List<Run> {
  var records = List<Run>()
  for morning in mornings { records.push(@best(seed, morning) else return records) }
  records
}

fn pack(trail: [Mark]) -> Text {
  var bytes = List<u8>()
  for mark in trail {
    bytes.put_be16(u16.wrap(mark.x))
    bytes.put_be16(u16.wrap(mark.y))
  }

  codec.base64(bytes)
}

fn unpack(text: Str) -> List<Mark>? {
  bytes = try codec.from_base64(text)
  var trail = List<Mark>()
  for at in 0..bytes.size by 4 {
    trail.push(Mark { x: i16.wrap(try bytes.be16(at)), y: i16.wrap(try bytes.be16(at + 2)) })
  }

  trail
}
