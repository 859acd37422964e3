import test_tabs { wait }
import ./draw/routes
import ./playing/keyboard { skate_round }
import ./playing/links { follow, his_run, link_to }
import ./playing/opening { open_after, open_game, open_with_runs, shrink_window }
import ./playing/reading { clock, color_of, lead, targets }
import ./rules/season { Season }
import ./rules/vector { Vector }
import ./wording { seconds }

with test_tabs

test "the times to beat are yesterday's, the head waiter's and the player's best" {
  (tab, season) = (open_after([1563, 1400]), Season(11))
  pars = [0, 1, 2].map(day => seconds(head_waiter.skate_round(season.morning(day)).trail.size))
  expect targets(tab) == ["Yesterday 28.00", "Head waiter {pars[2]}"]
  tab.click("Mar 14 28.00")
  expect targets(tab) == ["Yesterday 31.26", "Head waiter {pars[1]}", "Your best 28.00"]
  tab.click("Mar 13 31.26")
  expect targets(tab) == ["Head waiter {pars[0]}", "Your best 31.26"]
}

test "the ghost is where yesterday's run was at the same time" {
  yesterday = head_waiter.skate_round(Season(11).morning(0))
  tab = open_with_runs([yesterday])
  place = yesterday.position_at(199.0)
  bare = color_of(tab, place)
  tab.key_down("up")
  wait(4s)
  expect color_of(tab, place).r > max(bare.r, 180)
  wait(1s)
  expect color_of(tab, place).r < 180
}

test "the hint draws the head waiter's line, until it's turned off" {
  line = head_waiter.skate_round(Season(11).morning(1))
  tab = open_after([100])
  tab.set_reduced_motion(true)  // This stops yesterday's dashes from creeping.
  wait(100ms)
  places = List.filled_by(8, i => line.position_at(120.0 + F64(i)))
  bare = places.map(place => color_of(tab, place))
  tab.click("Show the head waiter’s line")
  wait(100ms)
  expect places.map(place => color_of(tab, place)) != bare
  tab.press("h")
  wait(100ms)
  expect places.map(place => color_of(tab, place)) == bare
}

test "every dashed line has arrowheads, which point the way that it was skated" {
  set_time_limit(2m)
  (line, run) = (each("hint", "yesterday", "challenge"), his_run(0))
  tab = if line == "yesterday" { open_with_runs([run]) } else { open_game() }
  if line == "hint" { tab.press("h") }
  if line == "challenge" { follow(tab, link_to(run, "Al")) }
  wait(100ms)

  // An arrowhead is wide behind its middle and narrow ahead. A few lie on a sign or another line.
  heads = routes.arrowheads(run)
  plain_to_see = heads.count(((place, ahead)) => {
    wing = place + Vector(-ahead.y, ahead.x) * 0.65
    color_of(tab, wing - ahead * 0.3).r > color_of(tab, wing + ahead * 1.3).r + 60
  })

  expect heads.size > 25 and plain_to_see * 4 > heads.size * 3
  for (place, ahead) in heads {
    ticks = run.trail.find_where(mark => mark.position() == place) else panic("it's off the line")
    expect ahead.dot(run.position_at(F64(ticks + 1)) - run.position_at(F64(ticks))) > 0.0
  }
}

test "holding H leaves the hint on" {
  tab = open_game()
  tab.key_down("h")
  tab.key_repeat("h")
  expect tab.is_checked("Show the head waiter’s line")
}

test "on the morning that a guest thaws out, the finish says that the ghost had one room fewer" {
  set_time_limit(5m)
  tab = open_after([100, 100, 1457])
  shrink_window(tab)
  _ = skate_round(tab, Season(11).morning(3))
  expect clock(tab) == "26.28"
  expect lead(tab) == "2.86 s ahead of the ghost, who had one room fewer"
}
