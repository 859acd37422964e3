// These are all at hotel 11, on Mar 17.
import test_tabs { BrowserTab, css, role, wait }
import ./playing/keyboard { quick_place, skate_stretch }
import ./playing/links { copy_challenge, follow, his_run, wandas_link, without_site }
import ./playing/opening { open_game, open_mar_17, prepare_to_skate }
import ./playing/reading { clock, color_of, headline, is_waiter_at, lead, times }

with test_tabs

fn penalties(tab: BrowserTab) -> List<Text> {
  tab.texts(css(".caption p")).filter(line => line.contains("penalties"))
}

test "B takes the waiter and the tracks back two seconds, and the game waits" {
  set_time_limit(2m)
  tab = open_mar_17()
  tab.set_reduced_motion(true)  // This stops yesterday's dashes from creeping.
  wait(100ms)
  places = [5, 17, 20].map(quick_place)
  bare = places.map(place => color_of(tab, place))
  skate_stretch(tab, 0, to: 30)
  for i, place in places { expect color_of(tab, place) != bare[i] }

  tab.key_down("up")
  tab.press("b")
  tab.key_repeat("up")
  for delay in [100ms, 10.1s] {
    wait(delay)
    expect is_waiter_at(tab, quick_place(10)) and clock(tab) == "2.00" and headline(tab) == "Paused"
    expect places[1..].map(place => color_of(tab, place)) == bare[1..]
    expect color_of(tab, places[0]) != bare[0]
  }
}

test "a run with a penalty is timed, saved and sent like any other" {
  set_time_limit(5m)
  tab = open_mar_17()
  prepare_to_skate(tab)
  skate_stretch(tab, 0, to: 30)
  tab.press("b")
  skate_stretch(tab, 10)
  expect tab.texts(css(".ticket i"))[0] == "5.40"
  expect headline(tab) == "Served in 25.66 s ★★★"
  expect penalties(tab) == ["Includes 1 s of penalties"]

  link = without_site(copy_challenge(tab, "Al"))
  tab.reload()
  expect times(tab)[4] == "25.66"
  follow(tab, link)
  expect headline(tab) == "Al challenges you: 25.66 s on Mar 17"
}

test "each press costs a second, until the waiter is back at the start" {
  set_time_limit(5m)
  tab = open_mar_17()
  skate_stretch(tab, 0, to: 42)
  for (shown, tenths) in [("3.20", 22), ("2.20", 2), ("3.00", 0), ("3.00", 0)] {
    tab.press("b")
    wait(100ms)
    expect is_waiter_at(tab, quick_place(tenths)) and clock(tab) == shown
  }

  prepare_to_skate(tab)
  skate_stretch(tab, 0)
  expect headline(tab) == "Served in 27.66 s ★★☆"
  expect penalties(tab) == ["Includes 3 s of penalties"]
}

test "a second take-back skips over the first one's penalty" {
  set_time_limit(2m)
  tab = open_mar_17()
  skate_stretch(tab, 0, to: 30)
  tab.press("b")
  skate_stretch(tab, 10, to: 25)
  expect clock(tab) == "3.50"
  tab.press("b")
  wait(100ms)
  expect is_waiter_at(tab, quick_place(5)) and clock(tab) == "2.50"
}

test "a delivery that's taken back returns to the ticket, and an earlier one keeps its time" {
  set_time_limit(2m)
  tab = open_mar_17()
  prepare_to_skate(tab)
  skate_stretch(tab, 0, to: 80)
  expect tab.texts(css(".ticket i")) == ["4.40", "7.06"]
  tab.press("b")
  expect tab.texts(css(".ticket i")) == ["4.40"]
  skate_stretch(tab, 60, to: 80)
  expect tab.texts(css(".ticket i")) == ["4.40", "8.06"] and headline(tab) == "4 rooms to go"
}

test "holding B in a pause is one press, and starting over clears the penalty" {
  set_time_limit(5m)
  tab = open_mar_17()
  prepare_to_skate(tab)
  skate_stretch(tab, 0, to: 30)
  tab.press("p")
  tab.key_down("b")
  for _ in 0..10 {
    wait(100ms)
    tab.key_repeat("b")
  }

  tab.key_up("b")
  expect clock(tab) == "2.00" and headline(tab) == "Paused"
  tab.press("r")
  expect clock(tab) == "0.00"
  skate_stretch(tab, 0)
  expect headline(tab) == "Served in 24.66 s ★★★" and penalties(tab).is_empty()
  expect_nothing_to_take_back(tab)

  tab.click("Challenge a friend")
  for key in ["shift+b", "o", "b"] { tab.press_in("Your name", key) }
  expect tab.value("Your name") == "Bob" and clock(tab) == "24.66"
}

fn expect_nothing_to_take_back(tab: BrowserTab) {
  before = tab.screen()
  tab.press("b")
  wait(100ms)
  expect tab.screen() == before and not tab.is_visible(role(:button, "Back 2 s"))
}

test "B is listed with the other keys, and does nothing before a run" {
  tab = open_mar_17()
  expect tab.texts(css(".keys dt")).has("Back 2 s")
  expect_nothing_to_take_back(tab)
}

test "the button takes back once, even if the brake is held over the click or tapped after it" {
  set_time_limit(2m)
  tab = open_mar_17()
  prepare_to_skate(tab)
  skate_stretch(tab, 0, to: 30)
  tab.key_down("space")
  tab.click(role(:button, "Back 2 s"))
  tab.key_repeat("space")
  tab.key_up("space")
  tab.press("space")
  wait(200ms)
  expect clock(tab) == "2.00" and headline(tab) == "Paused"
}

test "a challenger's ghost keeps to the clock, and the gaps include the penalty" {
  set_time_limit(5m)
  tab = open_game(address: wandas_link())
  expect tab.has_text(css(".caption"), "You’re the waiter in red")
  place = his_run(4).position_at(99.0)
  skate_stretch(tab, 0, to: 30)
  expect color_of(tab, place).r < 180
  tab.press("b")
  wait(100ms)
  expect color_of(tab, place).r > 180

  prepare_to_skate(tab)
  skate_stretch(tab, 10, to: 44)
  expect lead(tab) == "1.50 s behind Wanda Sharp"
  skate_stretch(tab, 44)
  expect tab.texts(css(".verdict")) == ["A dead heat"]
  expect penalties(tab) == ["Includes 1 s of penalties"]
}

test "a penalty that reaches three minutes ends the run at once" {
  set_time_limit(5m)
  tab = open_mar_17()
  prepare_to_skate(tab)
  for _ in 0..180 {
    tab.key_down("up")
    wait(100ms)
    tab.key_up("up")
    tab.press("b")
  }

  expect clock(tab) == "180.00" and headline(tab) == "Breakfast has gone cold"
  expect times(tab).size == 4
}
