// The buttons under the hotel, for a player with two thumbs.
import test_tabs { BrowserTab, css, role, wait }
import ./game { Phase }
import ./playing/links { follow, wandas_link }
import ./playing/opening { open_phone }
import ./playing/reading { clock, headline }

with test_tabs

// Puts the first finger on the hotel, slides it, and leaves it down.
fn slide(tab: BrowserTab) {
  tab.finger_down(css("canvas"), 200.0, 160.0)
  tab.finger_move(css("canvas"), 200.0, 200.0)
}

fn tap_with_thumb(tab: BrowserTab, label: Str) {
  tab.finger_down(role(:button, label), 20.0, 15.0, finger: 2)
  tab.finger_up(finger: 2)
}

test "a second thumb works a button, and the first has to slide afresh" {
  set_time_limit(2m)
  (label, shown, onward) =
    each(("Back 2 s", "2.00", "2.50"), ("Pause", "3.00", "3.50"), ("Start over", "0.00", "0.50"))

  tab = open_phone(390, 800, List.filled(4, 100))
  tab.click("Sound")
  slide(tab)
  wait(3s)
  tap_with_thumb(tab, label)
  for x in [100.0, 300.0, 150.0, 250.0] {
    expect clock(tab) == shown and (headline(tab) == "Paused") == (label != "Start over")
    tab.finger_move(css("canvas"), x, x)
    wait(300ms)
  }

  tab.finger_up()
  expect clock(tab) == shown
  slide(tab)
  wait(500ms)
  expect clock(tab) == onward
}

// A challenge has the most buttons. This never reloads the page, because after that Chromium's
// emulation drops any touch of two fingers.
fn set_scene(tab: BrowserTab, phase: Phase, link: Str) {
  if tab.is_visible("Close") { tab.click("Close") }
  tab.click("Spring")
  if phase == :closed { return }
  follow(tab, link)
  if phase == :ready { return }

  // That's long enough that a second take-back would show.
  tab.key_down("up")
  wait(2500ms)
  tab.key_up("up")
  if phase == :paused { tab.press("p") }
}

// What another finger on the hotel does during a tap.
type OtherFinger = absent | stays | lifts | lands

fn tap_beside(tab: BrowserTab, label: Str, other: OtherFinger) {
  if other is :stays | :lifts { tab.finger_down(css("canvas"), 200.0, 160.0) }
  tab.finger_down(role(:button, label), 20.0, 15.0, finger: 2)
  if other == :lands { tab.finger_down(css("canvas"), 200.0, 160.0) }
  if other == :lifts { tab.finger_up() }
  tab.finger_up(finger: 2)

  // If the other finger could still steer, this would set off.
  if other is :stays | :lands {
    tab.finger_move(css(if tab.is_visible("Close") { "dialog" } else { "canvas" }), 20.0, 20.0)
    wait(200ms)
    tab.finger_up()
  } else {
    wait(200ms)
  }
}

test "a tap on any button under the hotel does just what one click does, whatever else is touched" {
  set_time_limit(10m)
  (phase, link) = (each(Phase.ready, :skating, :paused, :closed), wandas_link())
  tab = open_phone(390, 800, List.filled(8, 100))
  tab.click("Sound")
  set_scene(tab, phase, link)
  labels = tab.texts(css(".caption button:enabled"))
  expect not labels.is_empty()
  for label in labels {
    set_scene(tab, phase, link)
    tab.click(role(:button, label))
    wait(200ms)
    clicked = tab.screen()
    for other in OtherFinger.all {
      set_scene(tab, phase, link)
      tap_beside(tab, label, other)
      expect (label, other, tab.screen()) == (label, other, clicked)
    }
  }
}

test "a thumb that slides off a button, or is interrupted, doesn't press it" {
  tab = open_phone(390, 800, List.filled(4, 100))
  tab.click("Sound")
  slide(tab)
  wait(1s)
  tab.finger_down(role(:button, "Start over"), 20.0, 15.0, finger: 2)
  if each(true, false) {
    tab.finger_move(css("canvas"), 20.0, 15.0, finger: 2)
    tab.finger_up(finger: 2)
  } else {
    tab.cancel_touch()
  }

  wait(1s)
  expect clock(tab) == "2.00"
}
