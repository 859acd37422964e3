import test_tabs { css, wait }
import ./playing/opening { open_after, open_game }
import ./playing/reading { calendar_row, clock, color_of, headline, on_show }
import ./rules/season { Season }

with test_tabs

test "a returning player starts on the first morning without a time, and can't skip ahead" {
  tab = open_after([1563, 1400])
  expect calendar_row(tab) == ["31.26", "28.00", "–", "–", "–", "–", "–", "–"]
  expect on_show(tab) == "Mar 15"
  expect tab.count(css("nav button:enabled")) == 3
  expect not tab.is_visible("Next morning")
}

test "the night melts a wall, and can't be skated through" {
  (tab, plug) = (open_after([1563]), Season(11).building.sunbeams[0].center)
  tab.click("Mar 13 31.26")
  wait(100ms)
  expect color_of(tab, plug).b > 240
  tab.click("Next morning")
  tab.key_down("left")
  wait(1s)
  expect headline(tab) == "Drip, drip, drip…"
  wait(2s)
  expect on_show(tab) == "Mar 14" and clock(tab) == "0.00"
  expect color_of(tab, plug).b < 200
  expect headline(tab) == "Mar 14: 91% of the ice is left"
}

test "changing mornings in the middle of a run drops that run" {
  tab = open_after([1563])
  tab.key_down("left")
  wait(1s)
  tab.click("Mar 13 31.26")
  wait(1s)
  expect clock(tab) == "0.00" and calendar_row(tab)[..2] == ["31.26", "–"]
}

test "a guest who was frozen in joins the ticket once the way is wide enough" {
  tab = open_after([100, 100, 100])
  expect tab.texts(css(".ticket b")) == ["103", "106", "201", "202", "302", "305", "Last"]
  expect tab.has_text(css(".caption"), "Room 201 has thawed out")
  tab.click("Mar 15 2.00")
  expect tab.texts(css(".ticket b")) == ["103", "106", "202", "302", "305", "Last"]
  expect tab.has_text(css(".ticket"), "Room 201 is frozen in")
  expect not tab.has_text(css(".caption"), "has thawed out")
}

test "a logbook that can't be read starts a new season" {
  tab = open_game()
  tab.store(:local, "logbook", "soggy")
  tab.reload()
  expect tab.count(css("nav button:enabled")) == 1
}
