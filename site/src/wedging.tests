import math { pi }
import test_tabs { wait }
import ./playing/keyboard { Player }
import ./playing/links { copy_challenge, follow, without_site }
import ./playing/opening { open_game, prepare_to_skate }
import ./playing/reading { clock, headline, is_waiter_at }
import ./rules/sample_runs { book_after }
import ./rules/season { Season }
import ./rules/skater { Controls }
import ./rules/vector { Vector }
import ./wording { seconds }

with test_tabs

// Whether three seconds of holding one way would take the player three cells from here.
fn leads_out(player: Player, eighths: Int) -> Bool {
  var lap = copy player.lap
  for _ in 0..150 {
    lap.advance(Controls { aim: F64(eighths) * pi / 4.0 }, player.morning)
  }

  lap.skater.position.distance_to(player.lap.skater.position) >= 3.0
}

test "a waiter who skates in behind a stove on Mar 16 gets out, finishes, and can send the run" {
  set_time_limit(5m)
  (seed, moves) = each((542, [(1, 7), (6, 11)]), (773, [(7, 7), (2, 13)]), (82, [(1, 6), (7, 11)]))
  season = Season(seed)
  tab = open_game(address: "/?hotel={seed}", saved: book_after(List.filled(3, 100), season))
  prepare_to_skate(tab)
  var player = Player(season.morning(3))
  for (eighths, tenths) in moves { player.push(tab, eighths, tenths) }
  way_out = List.filled_by(8, i => i).first_where(eighths => leads_out(player, eighths))
  player.push(tab, way_out else panic("no way leads out"), 30)
  while not player.lap.run.is_over() {
    player.steer(tab)
    wait(100ms)
  }

  time = seconds(player.lap.run.time() else panic("the round wasn't finished"))
  expect clock(tab) == time and headline(tab).starts_with("Served in {time} s")
  follow(tab, without_site(copy_challenge(tab, "Al")))
  expect headline(tab) == "Al challenges you: {time} s on Mar 16"
}

test "the page draws a waiter in the wedge and out of it, before and after a take-back" {
  set_time_limit(2m)
  season = Season(542)
  tab = open_game(address: "/?hotel=542", saved: book_after(List.filled(3, 100), season))
  (wedge, outside) = (Vector(27.53, 58.74), Vector(25.12, 68.59))
  var player = Player(season.morning(3))
  for (eighths, tenths) in [(1, 7), (6, 11)] { player.push(tab, eighths, tenths) }
  expect clock(tab) == "1.80" and is_waiter_at(tab, wedge)
  player.push(tab, 2, 20)
  expect clock(tab) == "3.80" and is_waiter_at(tab, outside)

  tab.key_up("down")
  tab.press("b")
  wait(100ms)
  expect clock(tab) == "2.80" and is_waiter_at(tab, wedge)
  tab.key_down("down")
  wait(2s)
  expect clock(tab) == "4.80" and is_waiter_at(tab, outside)
}
