// Ways for a page test to skate by the keyboard.
import math { pi }
import test_tabs { BrowserTab, wait }
import ../rules/attempt { Attempt }
import ../rules/head_waiter { Pilot }
import ../rules/run { Run }
import ../rules/season { Morning, Season }
import ../rules/skater { Controls }
import ../rules/vector { Vector }

// Someone at a tab's keyboard, who steers by their own copy of the run.
pub data Player { morning: Morning, pilot: Pilot, lap: Attempt, held: List<Text> = [] }

pub fn Player.new(morning: Morning) -> Player {
  Player { morning, pilot: Pilot(morning), lap: Attempt(morning) }
}

// Holds the keys for the next tenth of a second, and moves the copy on by that much.
pub fn Player.steer(edit self, tab: BrowserTab) {
  wanted = @pilot.steer(@lap, @morning.round.obstacles)
  way = way_of(((wanted.aim else 0.0) * 4.0 / pi).round().to_int() else panic("an aim is finite"))
  @hold(tab, keys_for(way, wanted.is_braking))
  for _ in 0..5 {
    @lap.advance(Controls { ..wanted, aim: way.angle() }, @morning)
  }
}

fn Player.hold(edit self, tab: BrowserTab, keys: [Text]) {
  for key in @held.filter(it => not keys.has(it)) { tab.key_up(key) }
  for key in keys.filter(it => not @held.has(it)) { tab.key_down(key) }
  @held = keys
}

// Holds one way's keys for some tenths of a second. The way is in eighths of a turn from the east.
pub fn Player.push(edit self, tab: BrowserTab, eighths: Int, tenths: Int) {
  way = way_of(eighths)
  @hold(tab, keys_for(way, false))
  wait(100ms * tenths)
  for _ in 0..5 * tenths { @lap.advance(Controls { aim: way.angle() }, @morning) }
}

// Skates a whole round by the keyboard, and returns the player's copy of the run. The first keys
// are held for an extra `head_start`, which has to be less than a tick.
pub fn skate_round(tab: BrowserTab, morning: Morning, head_start: Duration = 0ms) -> Run {
  var player = Player(morning)
  while not player.lap.run.is_over() {
    is_first = player.lap.run.trail.is_empty()
    player.steer(tab)
    wait(if is_first { 100ms + head_start } else { 100ms })
  }

  player.hold(tab, [])
  player.lap.run
}

// A way round Mar 17 that was found by a search. Each digit is a tenth of a second's direction, in
// eighths of a turn from the east, plus 8 for the brake. The first delivery is at 4.40.
const quick_round = [
  "eeeef5255566666565544444444444455699f7777776da3333ed3332233333333222221eee6666666666",
  "5554433332a911122222222222221112221111d80000072507777666771000000000000011322b2bd653",
  "66566677770077636666766567777777666aab33332222751112322222222333444444455566666",
]

// Skates Mar 17 by the keyboard in 24.66, after standing on the brake for some whole seconds.
// `on_the_way` is called after each tenth of a second.
pub fn skate_quickly(tab: BrowserTab, seconds_late: Int, on_the_way: fn()) {
  skate_digits(tab, "e".repeat(10 * seconds_late) + quick_round.join(""), on_the_way)
}

// Steers as the quick round does between two of its moments, which are in tenths of a second.
pub fn skate_stretch(tab: BrowserTab, from: Int, to: Int = 247) {
  skate_digits(tab, quick_round.join("")[from..to], () => {})
}

fn skate_digits(tab: BrowserTab, digits: Str, on_the_way: fn()) {
  var player = Player(Season(11).morning(4))
  for digit in digits.chars {
    (way, is_braking) = read_digit(digit)
    player.hold(tab, keys_for(way, is_braking))
    wait(100ms)
    on_the_way()
  }

  player.hold(tab, [])
}

fn read_digit(digit: Char) -> (Vector, Bool) {
  number = digit.to_digit(16) else panic("it's a hex digit")
  (way_of(number), number >= 8)
}

// Where the quick round is after some tenths of a second.
pub fn quick_place(tenths: Int) -> Vector { quick_lap(tenths).skater.position }

pub fn quick_lap(tenths: Int) -> Attempt {
  morning = Season(11).morning(4)
  var lap = Attempt(morning)
  for digit in quick_round.join("")[..tenths].chars {
    (way, is_braking) = read_digit(digit)
    for _ in 0..5 {
      lap.advance(Controls { aim: way.angle(), is_braking }, morning)
    }
  }

  lap
}

// The keys' direction that's some eighths of a turn from the east.
fn way_of(eighths: Int) -> Vector {
  exact = Vector.at_angle(F64(eighths) * pi / 4.0)
  Vector(exact.x.round() + 0.0, exact.y.round() + 0.0)
}

fn keys_for(way: Vector, is_braking: Bool) -> List<Text> {
  var keys = List<Text>()
  if way.x != 0.0 {
    keys.push(if way.x < 0.0 { "left" } else { "right" })
  }

  if way.y != 0.0 {
    keys.push(if way.y < 0.0 { "up" } else { "down" })
  }

  if is_braking { keys.push("space") }
  keys
}
