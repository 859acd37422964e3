// The player's best run of each morning in each hotel. It saves trails and not times, and has the
// referee judge a trail again whenever it's read.
import codec
import json { Json }
import ./run { Mark, Run, completes, replay }
import ./season { Morning, Shift }

pub data Logbook { trails: Map<Text, Text> = Map() }
pub Logbook is Json

pub fn entry_name(shift: Shift) -> Text { "{shift.seed}/{shift.day}" }

pub fn Logbook.best(self, morning: Morning) -> Run? {
  // Whatever was saved, a record calls at every room on this morning's round.
  claim if result is some(record) {
    record.is_of(morning) and completes(record.trail, morning.round.spots(), morning.round.kitchen)
  }

  record = replay(try unpack(try @trails.get(entry_name(morning.shift))), morning)
  if record.time() is none { none } else { record }
}

// Saves a run if it's the morning's best so far.
pub fn Logbook.offer(edit self, morning: Morning, run: Run) {
  // A run that's unfinished or of another morning is never saved, and a slower one never replaces a
  // record.
  claim if run.time() is none or not run.is_of(morning) { identical(self, old self) }
  claim if old @best(morning) is some(record) and record.trail.size <= run.trail.size {
    identical(self, old self)
  }

  // A first or faster run is kept, and reads back just as it was skated.
  spec is_faster = old @best(morning) is not some(record) or run.trail.size < record.trail.size
  claim if run.is_of(morning) and run.time() is not none and is_faster { @best(morning) == run }

  // Whatever is offered, the morning's best is at least as good as it was, and no other changes.
  claim if old @best(morning) is some(before) {
    @best(morning) is some(after) and after.trail.size <= before.trail.size
  }

  claim every other: Morning {
    other.shift == morning.shift or @best(other) == old @best(other)
  }

  claim every name, trail in old @trails {
    name == entry_name(morning.shift) or @trails.get(name) == trail
  }

  if not run.is_of(morning) { return }
  ticks = run.time() else return
  if @best(morning) is some(record) and record.trail.size <= ticks { return }
  @trails[entry_name(morning.shift)] = pack(run.trail)

  // No two mornings share an entry.
  prove every other: Shift {
    other == morning.shift or entry_name(other) != entry_name(morning.shift)
  }
}

// The best runs from the first morning on, up to the first one that has none.
pub fn Logbook.records(self, mornings: [Morning]) -> List<Run> {
  claim result.size <= mornings.size
  claim every day in 0..result.size { @best(mornings[day]) == result[day] }
  claim result.size == mornings.size or @best(mornings[result.size]) is none

  var records = List<Run>()
  for morning in mornings { records.push(@best(morning) else return records) }
  records
}

// Takes the morning's best run from some other logbooks.
pub fn Logbook.take_best(edit self, morning: Morning, others: [Logbook]) {
  // In whatever order they come, no run is lost to a slower one, and none is made up.
  claim every other in others { @is_as_good_as(other, morning) }
  claim @is_as_good_as(old self, morning)
  claim @best(morning) == old @best(morning)
    or any other in others { @best(morning) == other.best(morning) }
  claim every another: Morning {
    another.shift == morning.shift or @best(another) == old @best(another)
  }

  for other in others {
    if other.best(morning) is some(run) { @offer(morning, run) }
  }
}

pub spec fn Logbook.is_as_good_as(self, other: Logbook, morning: Morning) -> Bool {
  other.best(morning) is not some(theirs)
    or (@best(morning) is some(ours) and ours.trail.size <= theirs.trail.size)
}

// Whether one of the others has a faster run of this morning.
pub fn Logbook.is_beaten(self, morning: Morning, others: [Logbook]) -> Bool {
  // A tie doesn't count, or two equal runs could each be thrown away for the other.
  claim result
    == (@best(morning) is not none and any other in others { not @is_as_good_as(other, morning) })

  ours = @best(morning) else return false
  others.any(other => other.best(morning) is some(theirs) and theirs.trail.size < ours.trail.size)
}

// Drops the trails that have been copied elsewhere.
pub fn Logbook.drop_copied(edit self, copied: Logbook) {
  // A trail that has changed since it was copied stays.
  claim every name, trail in old @trails {
    if copied.trails.get(name) == trail {
      not @trails.has(name)
    } else {
      @trails.get(name) == trail
    }
  }

  @trails.retain((name, trail) => copied.trails.get(name) != trail)
}

// Each mark takes four bytes.
spec fn spells(bytes: [u8], trail: [Mark]) -> Bool {
  bytes.size == 4 * trail.size and every i in 0..trail.size {
    bytes.be16(4 * i) == u16.wrap(trail[i].x) and bytes.be16(4 * i + 2) == u16.wrap(trail[i].y)
  }
}

fn pack(trail: [Mark]) -> Text {
  claim unpack(result) is some(read) and read == trail

  var bytes = List<u8>()
  for at, mark in trail {
    invariant spells(bytes, trail[..at])

    bytes.put_be16(u16.wrap(mark.x))
    bytes.put_be16(u16.wrap(mark.y))
  }

  codec.base64(bytes)
}

fn unpack(text: Str) -> List<Mark>? {
  claim (result is not none) == (codec.from_base64(text) is some(saved) and saved.size % 4 == 0)
  claim if result is some(read) {
    codec.from_base64(text) is some(saved) and spells(saved, read)
  }

  bytes = try codec.from_base64(text)
  var trail = List<Mark>()
  for at in 0..bytes.size by 4 {
    trail.push(Mark { x: i16.wrap(try bytes.be16(at)), y: i16.wrap(try bytes.be16(at + 2)) })
  }

  trail
}
