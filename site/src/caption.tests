import test_tabs { css }
import ./playing/keyboard { skate_quickly, skate_stretch }
import ./playing/opening { open_mar_17, prepare_to_skate }
import ./playing/reading { clock, headline, times }

with test_tabs

test "the caption counts down the rooms, and the finish says how to earn the next star" {
  set_time_limit(10m)
  tab = open_mar_17()
  prepare_to_skate(tab)
  skate_stretch(tab, 0, to: 170)
  expect clock(tab) == "17.00" and headline(tab) == "1 room to go"
  skate_stretch(tab, 170, to: 210)
  expect clock(tab) == "21.00" and headline(tab) == "Back to the kitchen!"
  skate_stretch(tab, 210)
  expect tab.texts(css(".caption :is(h2, p)"))
    == ["Served in 24.66 s ★★★", "Piping hot! The head waiter couldn’t have done it faster."]

  for (seconds_late, outcome, advice) in [
    (2, "Served in 26.66 s ★★☆", "Still warm. Match the head waiter for a third star."),
    (
      8,
      "Served in 32.66 s ★☆☆",
      "Everyone is fed. Get within a quarter of the head waiter’s time for a second star.",
    ),
  ] {
    tab.click("Start over")
    skate_quickly(tab, seconds_late, () => {})
    expect tab.texts(css(".caption :is(h2, p)")) == [outcome, advice] and times(tab)[4] == "24.66"
  }
}
