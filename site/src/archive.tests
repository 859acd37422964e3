import sim { always }
import test_tabs { css, role }
import ./playing/keyboard { skate_round }
import ./playing/opening { open_after, open_game, prepare_to_skate }
import ./playing/reading { on_show, targets, times }
import ./playing/saved_runs { is_filed, save_the_old_way }
import ./rules/sample_runs { book_after, run_taking }
import ./rules/season { Season }
import ./wording { seconds }

with test_tabs

test "old runs carry over, and don't come back once they're beaten" {
  set_time_limit(10m)
  (tab, morning) = (open_after([2250, 3000]), Season(11).morning(1))
  prepare_to_skate(tab)
  expect times(tab) == ["45.00", "60.00"] and targets(tab)[0] == "Yesterday 60.00"
  expect on_show(tab) == "Mar 15"
  expect is_filed(tab, morning, run_taking(3000, morning))
  expect tab.stored(:local, "logbook") == json.encode(Logbook {})

  tab.click("Mar 14 60.00")
  run = skate_round(tab, morning)
  for _ in 0..2 {
    tab.reload()
    expect times(tab) == ["45.00", seconds(run.trail.size)]
  }

  expect is_filed(tab, morning, run) and not is_filed(tab, morning, run_taking(3000, morning))
}

test "the fastest run is kept, in whatever order two tabs hear of them" {
  set_time_limit(5m)
  tabs = [open_game(), open_game()]
  for i, ticks in each([100, 200, 300], [300, 100, 200], [200, 300, 100]) {
    save_the_old_way(tabs[i % 2], book_after([ticks], Season(11)))
  }

  for tab in tabs {
    expect times(tab) == ["2.00"]
    tab.reload()
    expect times(tab) == ["2.00"]
  }
}

test "a damaged trail or file doesn't hide a good one" {
  tab = open_after([300])
  var damaged = Logbook {}
  damaged.trails["11/0"] = "A".repeat(1600)
  save_the_old_way(tab, damaged)
  tab.store_file("runs/11/0/0", [255, 0])
  tab.reload()
  expect times(tab) == ["6.00"]
}

test "old runs that can't be filed stay where they are, until they can" {
  (tab, morning) = (open_game(), Season(11).morning(0))
  tab.store(:local, "logbook", json.encode(book_after([100], Season(11))), is_heard: false)
  tab.set_storage_full(true)
  for _ in 0..2 {
    tab.reload()
    expect times(tab) == ["2.00"] and not is_filed(tab, morning, run_taking(100, morning))
    expect not tab.is_visible(role(:alert))
  }

  tab.set_storage_full(false)
  tab.reload()
  expect times(tab) == ["2.00"] and is_filed(tab, morning, run_taking(100, morning))
}

test "a returning player's season never shows as empty or locked" {
  set_time_limit(5m)
  tab = open_after([100, 200])
  always(
    () => not tab.is_visible("Hotel No. 11") or targets(tab).has("Yesterday 4.00"),
    () => {
      tab.reload()
      tab.visit("/?hotel=1")
      tab.click("Hotel No. 1")
      tab.type("Hotel number", "11")
      tab.click("Go there")
    },
  )

  expect tab.is_visible("Hotel No. 11") and times(tab) == ["2.00", "4.00"]
}

test "a run that doesn't fit in the tray is filed all the same, and leaves no notice" {
  set_time_limit(10m)
  tab = open_after(List.filled(7, 100))
  prepare_to_skate(tab)
  tab.store(:local, "clutter", "x".repeat(5 * 1024 * 1024 - 1000))
  run = skate_round(tab, Season(11).morning(7))
  expect not tab.has_text(css("body"), "couldn't be saved")
  tab.reload()
  expect times(tab)[7] == seconds(run.trail.size)
}
