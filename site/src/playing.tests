// Ways for a page test to play the game.
import json
import math { pi }
import test_tabs { BrowserTab, TestColor, css, open_blank_tab, role, wait }
import ./archive
import ./rules/attempt { Attempt }
import ./rules/challenge { Challenge }
import ./rules/head_waiter { Pilot }
import ./rules/logbook { Logbook }
import ./rules/run { Run }
import ./rules/sample_runs { run_taking }
import ./rules/season { Morning, Season }
import ./rules/skater { Controls }
import ./rules/thaw { Day }
import ./rules/vector { Vector }

// At ten frames a second, each frame is exactly five ticks.
pub fn open_game(
  address: Str = "/",
  saved: Str? = none,
  frame_rate: Int = 10,
  has_touch_screen: Bool = false,
) -> BrowserTab {
  tab = open_blank_tab()
  tab.set_frame_rate(frame_rate)
  if has_touch_screen { tab.add_touch_screen() }
  tab.store(:local, "logbook", saved)
  tab.visit(address)
  wait(300ms)
  tab
}

// Opens the game for someone who has skated these runs on hotel 11's first mornings.
pub fn open_with_runs(
  runs: [Run],
  frame_rate: Int = 10,
  has_touch_screen: Bool = false,
) -> BrowserTab {
  season = Season(11)
  var book = Logbook {}
  for day, run in runs { book.offer(season.morning(day), run) }
  open_game(saved: json.encode(book), frame_rate: frame_rate, has_touch_screen: has_touch_screen)
}

// The same, for runs that took these numbers of ticks.
pub fn open_after(times: [Int], has_touch_screen: Bool = false) -> BrowserTab {
  season = Season(11)
  runs = List.filled_by(times.size, day => run_taking(times[day], season.morning(day)))
  open_with_runs(runs, has_touch_screen: has_touch_screen)
}

// The address of a challenge at hotel 11, as the page would write it.
pub fn link_to(run: Run, name: Str) -> Text {
  sent = Challenge.of(challenge.name_from(name), run.trail, Season(11).morning(run.shift.day))
  "/?hotel=11#{sent?.fragment() else panic("the run was refused")}"
}

pub fn follow(tab: BrowserTab, link: Str) {
  tab.visit(link)
  wait(300ms)
}

// Has the page write a link, and returns all of it.
pub fn copy_challenge(tab: BrowserTab, name: Str) -> Text {
  tab.click("Challenge a friend")
  tab.type("Your name", name)
  tab.click("Copy link")
  link = tab.copied() else panic("nothing was copied")
  expect tab.value("Link") == link and tab.is_visible("Copied.")
  tab.click("Close")
  link
}

pub fn without_site(link: Str) -> Text { "/?{link.cut('?').1 else ""}" }

pub fn his_run(day: Day) -> Run { head_waiter.skate_round(Season(11).morning(day)) }

pub fn wandas_link() -> Text { link_to(his_run(4), "Wanda Sharp") }

pub const wandas_headline = "Wanda Sharp challenges you: 25.66 s on Mar 17"

pub fn clock(tab: BrowserTab) -> Text { tab.texts(role(:timer)).join("") }

pub fn headline(tab: BrowserTab) -> Text { tab.texts(css(".caption h2")).join("") }

pub fn on_show(tab: BrowserTab) -> Text { tab.texts(css("nav [aria-current] small")).join("") }

pub fn times(tab: BrowserTab) -> List<Text> { tab.texts(css("nav b")).filter(time => time != "–") }

// Where a place in the hotel is on the canvas, while the whole hotel is in view.
pub fn pixel_of(tab: BrowserTab, place: Vector) -> Vector {
  box = tab.bounding_box(css("canvas"))
  scale = min(box.width / 172.0, box.height / 116.0)
  Vector(box.width, box.height) / 2.0 + (place - Vector(86.0, 58.0)) * scale
}

pub fn color_of(tab: BrowserTab, place: Vector) -> TestColor {
  pixel = pixel_of(tab, place)
  tab.color_at(css("canvas"), pixel.x, pixel.y)
}

// Someone at a tab's keyboard, who steers by their own copy of the run.
pub data Player { morning: Morning, pilot: Pilot, lap: Attempt, held: List<Text> = [] }

pub fn Player.new(morning: Morning) -> Player {
  Player { morning, pilot: Pilot(morning), lap: Attempt(morning) }
}

// Holds the keys for the next tenth of a second, and moves the copy on by that much.
pub fn Player.steer(edit self, tab: BrowserTab) {
  wanted = @pilot.steer(@lap, @morning.round.obstacles)
  exact = Vector.at_angle(((wanted.aim else 0.0) * 4.0 / pi).round() * pi / 4.0)
  way = Vector(exact.x.round() + 0.0, exact.y.round() + 0.0)
  @hold(tab, keys_for(way, wanted.is_braking))
  for _ in 0..5 {
    @lap.advance(Controls { ..wanted, aim: way.angle() }, @morning)
  }
}

fn Player.hold(edit self, tab: BrowserTab, keys: [Text]) {
  for key in @held.filter(it => not keys.has(it)) { tab.key_up(key) }
  for key in keys.filter(it => not @held.has(it)) { tab.key_down(key) }
  @held = keys
}

// Holds one way's keys for some tenths of a second. The way is in eighths of a turn from the east.
pub fn Player.push(edit self, tab: BrowserTab, eighths: Int, tenths: Int) {
  way = way_of(eighths)
  @hold(tab, keys_for(way, false))
  wait(100ms * tenths)
  for _ in 0..5 * tenths { @lap.advance(Controls { aim: way.angle() }, @morning) }
}

// Skates a whole round by the keyboard, and returns the player's copy of the run. The first keys
// are held for an extra `head_start`, which has to be less than a tick.
pub fn skate_round(tab: BrowserTab, morning: Morning, head_start: Duration = 0ms) -> Run {
  var player = Player(morning)
  while not player.lap.run.is_over() {
    is_first = player.lap.run.trail.is_empty()
    player.steer(tab)
    wait(if is_first { 100ms + head_start } else { 100ms })
  }

  player.hold(tab, [])
  player.lap.run
}

// A way round Mar 17 that was found by a search. Each digit is a tenth of a second's direction, in
// eighths of a turn from the east, plus 8 for the brake. The first delivery is at 4.40.
const quick_round = [
  "eeeef5255566666565544444444444455699f7777776da3333ed3332233333333222221eee6666666666",
  "5554433332a911122222222222221112221111d80000072507777666771000000000000011322b2bd653",
  "66566677770077636666766567777777666aab33332222751112322222222333444444455566666",
]

// Skates Mar 17 by the keyboard in 24.66, after standing on the brake for some whole seconds.
// `on_the_way` is called after each tenth of a second.
pub fn skate_quickly(tab: BrowserTab, seconds_late: Int, on_the_way: fn()) {
  skate_digits(tab, "e".repeat(10 * seconds_late) + quick_round.join(""), on_the_way)
}

// Steers as the quick round does between two of its moments, which are in tenths of a second.
pub fn skate_stretch(tab: BrowserTab, from: Int, to: Int = 247) {
  skate_digits(tab, quick_round.join("")[from..to], () => {})
}

fn skate_digits(tab: BrowserTab, digits: Str, on_the_way: fn()) {
  var player = Player(Season(11).morning(4))
  for digit in digits.chars {
    (way, is_braking) = read_digit(digit)
    player.hold(tab, keys_for(way, is_braking))
    wait(100ms)
    on_the_way()
  }

  player.hold(tab, [])
}

fn read_digit(digit: Char) -> (Vector, Bool) {
  number = digit.to_digit(16) else panic("it's a hex digit")
  (way_of(number), number >= 8)
}

fn way_of(eighths: Int) -> Vector {
  exact = Vector.at_angle(F64(eighths) * pi / 4.0)
  Vector(exact.x.round() + 0.0, exact.y.round() + 0.0)
}

// Where the quick round is after some tenths of a second.
pub fn quick_place(tenths: Int) -> Vector { quick_lap(tenths).skater.position }

pub fn quick_lap(tenths: Int) -> Attempt {
  morning = Season(11).morning(4)
  var lap = Attempt(morning)
  for digit in quick_round.join("")[..tenths].chars {
    (way, is_braking) = read_digit(digit)
    for _ in 0..5 {
      lap.advance(Controls { aim: way.angle(), is_braking }, morning)
    }
  }

  lap
}

pub const waiters_hair = TestColor { r: 58, g: 36, b: 24, a: 255 }

// Silence and a small canvas make a whole round quicker to test.
pub fn prepare_to_skate(tab: BrowserTab) {
  tab.click("Sound")
  tab.resize(320, 300)
}

pub fn key_of(morning: Morning, run: Run) -> Text {
  var page = Logbook {}
  page.offer(morning, run)
  archive.file_key(page.trails.keys()[0], page.trails.values()[0])
}

// Whether the browser has a file that reads back as just this run.
pub fn is_filed(tab: BrowserTab, morning: Morning, run: Run) -> Bool {
  file = tab.stored_file(key_of(morning, run)) else return false
  json.decode<Logbook>(file.text()).best(morning) == run
}

// Adds runs to the slot that once held them all, as a tab that still has that page would.
pub fn save_the_old_way(tab: BrowserTab, runs: Logbook) {
  var book = json.try_decode<Logbook>(tab.stored(:local, "logbook") else "") else Logbook {}
  for name, trail in runs.trails { book.trails[name] = trail }
  tab.store(:local, "logbook", json.encode(book))
  wait(100ms)
}

// Erases the runs that `open_after` saved for these mornings, as another tab might.
pub fn erase_runs(tab: BrowserTab, days: [Int], ticks: Int = 100) {
  season = Season(11)
  for morning in days.map(day => season.morning(day)) {
    tab.store_file(key_of(morning, run_taking(ticks, morning)), none)
  }

  wait(100ms)
}

fn keys_for(way: Vector, is_braking: Bool) -> List<Text> {
  var keys = List<Text>()
  if way.x != 0.0 {
    keys.push(if way.x < 0.0 { "left" } else { "right" })
  }

  if way.y != 0.0 {
    keys.push(if way.y < 0.0 { "up" } else { "down" })
  }

  if is_braking { keys.push("space") }
  keys
}
