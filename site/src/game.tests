import test_tabs { BrowserTab, css, wait }
import ./playing { clock, erase_runs, headline, open_after }

with test_tabs

fn on_show(tab: BrowserTab) -> Text { tab.texts(css("nav [aria-current] small")).join("") }

test "erasing the saved runs goes back to Mar 13, from the time lapse or from Mar 17" {
  (count, shown) = each((8, "Spring"), (4, "Mar 17"))
  tab = open_after(List.filled(count, 100))
  expect on_show(tab) == shown and tab.is_visible(css(".results")) == (count == 8)
  erase_runs(tab, List.filled_by(count, day => day))
  expect on_show(tab) == "Mar 13" and not tab.is_visible(css(".results"))
  expect headline(tab) == "Breakfast is ready, and the hotel is melting"
  expect tab.texts(css("nav b")).join("") == "––––––––"
  expect tab.texts(css(".targets div")) == ["Head waiter 35.00"]
  tab.key_down("up")
  wait(500ms)
  expect clock(tab) == "0.50"
}
