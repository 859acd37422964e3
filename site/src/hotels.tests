import test_tabs { BrowserTab, css, wait }
import ./playing/opening { open_after, open_game, shrink_window }
import ./playing/reading { calendar_row, clock, headline, on_show, targets }
import ./rules/liveliness { is_lively }
import ./rules/season { Season }

with test_tabs

test "each hotel has its own round, address and times" {
  tab = open_after([1563])
  tab.click("Hotel No. 11")
  tab.type("Hotel number", "77")
  tab.click("Go there")
  rooms = Season(77).morning(0).round.stops.map(stop => "{stop.guest.room.number}")
  expect tab.texts(css(".ticket b"))[..5] == rooms
  expect tab.address().ends_with("?hotel=77") and calendar_row(tab)[0] == "–"

  tab.visit("/")
  tab.click("Hotel No. 77")
  tab.type("Hotel number", "11")
  tab.click("Go there")
  expect calendar_row(tab)[0] == "31.26"
  expect on_show(tab) == "Mar 14"
}

test "a link opens its hotel, and a bad link opens the usual one" {
  (query, number) = each(("42", 42), ("8", 8), ("0", 11), ("igloo", 11))
  expect open_game(address: "/?hotel={query}").is_visible("Hotel No. {number}")
}

test "choosing pauses a run, refuses a bad number, and can be canceled" {
  tab = open_game()
  tab.key_down("down")
  wait(500ms)
  tab.click("Hotel No. 11")
  for number in ["", "10000"] {
    tab.type("Hotel number", number)
    expect tab.is_disabled("Go there")
  }

  tab.key_down("left")
  wait(500ms)
  tab.click("Cancel")
  expect clock(tab) == "0.50" and headline(tab) == "Paused"
}

fn surprise(tab: BrowserTab) -> Seed {
  tab.click(css(".tools button", showing: "Hotel No."))
  tab.click("Surprise me")
  number = tab.address().cut('=').1?.to_int()
  Seed.of(number else 0) else panic("the address names no hotel")
}

test "Surprise me deals lively hotels" {
  set_time_limit(5m)
  tab = open_game()
  shrink_window(tab)
  for _ in 0..8 { expect is_lively(surprise(tab)) }
}

test "a typed number opens a hotel that isn't lively" {
  tab = open_game()
  tab.click("Hotel No. 11")
  tab.type("Hotel number", "8")
  tab.click("Go there")
  expect tab.is_visible("Hotel No. 8") and targets(tab) == ["Head waiter 28.42"]
}
