// The buttons under the hotel, for a player with two thumbs.
import test_tabs { BrowserTab, css, role, wait }
import ./playing { clock, headline, open_after }

with test_tabs

fn open_phone() -> BrowserTab {
  tab = open_after(List.filled(4, 100), has_touch_screen: true)
  tab.resize(390, 800)
  wait(100ms)
  tab
}

// Puts the first finger on the hotel, slides it, and leaves it down.
fn slide(tab: BrowserTab) {
  tab.finger_down(css("canvas"), 200.0, 160.0)
  tab.finger_move(css("canvas"), 200.0, 200.0)
}

fn tap_with_thumb(tab: BrowserTab, label: Str) {
  tab.finger_down(role(:button, label), 20.0, 15.0, finger: 2)
  tab.finger_up(finger: 2)
}

test "a second thumb works a button, and the first has to slide afresh" {
  set_time_limit(2m)
  (label, shown, onward) =
    each(("Back 2 s", "2.00", "2.50"), ("Pause", "3.00", "3.50"), ("Start over", "0.00", "0.50"))

  tab = open_phone()
  slide(tab)
  wait(3s)
  tap_with_thumb(tab, label)
  for x in [100.0, 300.0, 150.0, 250.0] {
    expect clock(tab) == shown and (headline(tab) == "Paused") == (label != "Start over")
    tab.finger_move(css("canvas"), x, x)
    wait(300ms)
  }

  tab.finger_up()
  expect clock(tab) == shown
  slide(tab)
  wait(500ms)
  expect clock(tab) == onward
}
