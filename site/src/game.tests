import test_tabs { css, wait }
import ./playing/opening { open_after, shrink_window }
import ./playing/reading { calendar_row, clock, headline, on_show, targets }
import ./playing/saved_runs { erase_runs }
import ./wording { date }

with test_tabs

test "erasing the saved runs goes back to Mar 13, from the time lapse or from Mar 17" {
  (count, shown) = each((8, "Spring"), (4, "Mar 17"))
  tab = open_after(List.filled(count, 100))
  expect on_show(tab) == shown and tab.is_visible(css(".results")) == (count == 8)
  erase_runs(tab, List.filled_by(count, day => day))
  expect on_show(tab) == "Mar 13" and not tab.is_visible(css(".results"))
  expect headline(tab) == "Breakfast is ready, and the hotel is melting"
  expect calendar_row(tab).join("") == "––––––––"
  expect targets(tab) == ["Head waiter 35.00"]
  tab.key_down("up")
  wait(500ms)
  expect clock(tab) == "0.50"
}

// Mar 15 needs the times of the two mornings before it, and the time lapse needs them all.
test "whatever the page is doing, it leaves what's on show just when that's no longer open" {
  set_time_limit(5m)
  (doing, erased) = (each(Phase.night, :ready, :skating, :paused, :closed), each(1, 2, 7))
  tab = open_after(List.filled(8, 100))
  shrink_window(tab)
  if doing == :night {
    tab.click("Mar 14 2.00")
    tab.click("Next morning")
  }

  if doing is :ready | :skating | :paused { tab.click("Mar 15 2.00") }
  if doing is :skating | :paused { tab.key_down("up") }
  wait(200ms)
  if doing == :paused { tab.press("p") }

  before = (on_show(tab), headline(tab))
  erase_runs(tab, [erased])
  if doing == :closed or erased < 2 {
    expect on_show(tab) == date(erased) and clock(tab) == "0.00"
    expect headline(tab).starts_with("{date(erased)}: ")
  } else {
    expect (on_show(tab), headline(tab)) == before
  }
}

test "P and B leave the night alone, and R ends it at once" {
  tab = open_after(List.filled(8, 100))
  tab.click("Mar 13 2.00")
  tab.click("Next morning")
  wait(500ms)
  for key in ["p", "b"] {
    tab.press(key)
    wait(100ms)
    expect headline(tab) == "Drip, drip, drip…"
  }

  tab.press("r")
  expect headline(tab) == "Mar 14: 91% of the ice is left" and clock(tab) == "0.00"
}
