import json
import test_tabs { BrowserTab, TestColor, css, wait }
import ./playing/keyboard { skate_quickly, skate_round }
import ./playing/links {
  copy_challenge, follow, his_run, link_to, wandas_headline, wandas_link, without_site,
}
import ./playing/opening { open_after, open_game, open_mar_17, prepare_to_skate }
import ./playing/reading { clock, color_of, headline, lead, on_show, targets, times }
import ./playing/saved_runs { erase_runs, key_of, save_the_old_way }
import ./rules/run { Mark }
import ./rules/sample_runs { book_after, every_other, run_taking }
import ./rules/season { Season }
import ./rules/shorthand
import ./rules/vector { Vector }

with test_tabs

const locked: List<Text> = [
  "Mar 17 is still locked for you, so this run won’t count toward your season.",
]

const damaged: List<Text> = ["This challenge link is damaged"]

fn warnings(tab: BrowserTab) -> List<Text> { tab.texts(css(".warning")) }

fn outcome(tab: BrowserTab) -> Text { tab.texts(css(".caption h2, .verdict, .lead")).join(" / ") }

test "a link shows its morning's ice and round, and its run is the ghost" {
  set_time_limit(5m)
  tab = open_game(address: wandas_link())
  expect headline(tab) == wandas_headline and warnings(tab) == locked
  expect targets(tab) == ["Wanda Sharp 25.66", "Head waiter 25.66"]
  expect tab.texts(css(".ticket b")) == ["103", "106", "201", "202", "302", "305", "Last"]
  expect color_of(tab, Season(11).building.sunbeams[0].center).b < 200
  expect tab.count(css("nav button:enabled")) == 1

  expect his_run(4).served_at[0] == 195
  place = his_run(4).position_at(194.0)
  expect color_of(tab, place).r < 240
  tab.key_down("down")
  wait(3900ms)
  expect color_of(tab, place).r >= 240

  tab.press("r")
  expect headline(tab) == wandas_headline and tab.address() == wandas_link()
}

test "a name that's only a zero-width space is Anonymous, but an emoji keeps its joiners" {
  family = "👨\u{200d}👩\u{200d}👧\u{200d}👦"
  (name, shown) = each(("\u{200b}", "Anonymous"), (family, family))
  tab = open_game(address: link_to(his_run(4), name))
  expect headline(tab) == "{shown} challenges you: 25.66 s on Mar 17"
  expect targets(tab)[0] == "{shown} 25.66"
}

// How many places along a row of the hotel have the color of a name tag's letters.
fn lettering(tab: BrowserTab, middle: Vector) -> Int {
  places = List.filled_by(40, i => middle + Vector(F64(i - 20) * 0.2, 0.0))
  places.count(place => color_of(tab, place) == TestColor { r: 244, g: 239, b: 255, a: 255 })
}

test "the ghost wears its name clear of the waiter, until the challenge is left" {
  set_time_limit(2m)
  (run, above) = (his_run(0), Vector(0.0, -5.8))
  tab = open_game(address: link_to(run, "Wanda Sharp"))
  expect lettering(tab, run.kitchen.center() + above) > 5
  tab.key_down("down")
  wait(2s)
  expect lettering(tab, run.position_at(99.0) + above) > 5
  expect lettering(tab, run.kitchen.center() + above) == 0
  tab.click("Leave the challenge")
  wait(100ms)
  expect lettering(tab, run.kitchen.center() + above) == 0
}

test "a locked morning is timed and has a winner, but nothing is saved or opened" {
  set_time_limit(10m)
  tab = open_game(address: wandas_link())
  prepare_to_skate(tab)
  skate_quickly(tab, 0, () => {
    if clock(tab) == "4.40" { expect lead(tab) == "0.50 s behind Wanda Sharp" }
  })

  expect outcome(tab) == "Served in 24.66 s ★★★ / You win / 1.00 s ahead of Wanda Sharp"
  tab.click("Start over")
  skate_quickly(tab, 1, () => {})
  expect outcome(tab) == "Served in 25.66 s ★★★ / A dead heat / level with Wanda Sharp"
  tab.click("Start over")
  skate_quickly(tab, 2, () => {})
  expect outcome(tab) == "Served in 26.66 s ★★☆ / Wanda Sharp wins / 1.00 s behind Wanda Sharp"
  expect targets(tab).last() == "Your best 24.66" and not tab.is_visible("Next morning")
  reply = without_site(copy_challenge(tab, ""))

  tab.reload()
  expect headline(tab) == wandas_headline and not tab.is_visible("Challenge a friend")
  tab.click("Leave the challenge")
  expect on_show(tab) == "Mar 13" and times(tab).is_empty() and tab.address() == "/?hotel=11"
  expect tab.count(css("nav button:enabled")) == 1

  // A run that had been saved would show once the mornings before it have times.
  save_the_old_way(tab, book_after(List.filled(4, 100), Season(11)))
  expect times(tab).size == 4

  follow(tab, reply)
  expect headline(tab) == "Anonymous challenges you: 24.66 s on Mar 17"
}

test "the best run of a locked morning improves, and is forgotten when another link is followed" {
  set_time_limit(10m)
  tab = open_game(address: wandas_link())
  prepare_to_skate(tab)
  skate_quickly(tab, 2, () => {})
  expect warnings(tab) == locked and targets(tab).last() == "Your best 26.66"
  tab.click("Start over")
  skate_quickly(tab, 0, () => {})
  expect targets(tab).last() == "Your best 24.66" and tab.is_visible("Challenge a friend")

  follow(tab, link_to(his_run(4), "Al"))
  expect targets(tab) == ["Al 25.66", "Head waiter 25.66"]
  expect not tab.is_visible("Challenge a friend")
}

test "on an open morning the player's own run counts, and is tomorrow's ghost" {
  set_time_limit(10m)
  tab = open_mar_17()
  follow(tab, wandas_link())
  expect headline(tab) == wandas_headline and warnings(tab).is_empty() and times(tab).size == 4
  expect targets(tab) == ["Wanda Sharp 25.66", "Head waiter 25.66"]
  prepare_to_skate(tab)
  skate_quickly(tab, 2, () => {})
  expect tab.texts(css(".verdict")) == ["Wanda Sharp wins"] and times(tab)[4] == "26.66"
  tab.reload()
  expect headline(tab) == wandas_headline and times(tab)[4] == "26.66"

  tab.click("Next morning")
  wait(3s)
  expect on_show(tab) == "Mar 18" and targets(tab) == ["Yesterday 26.66", "Head waiter 22.52"]
  expect tab.address() == "/?hotel=11"
  _ = skate_round(tab, Season(11).morning(5))
  expect outcome(tab) == "Served in 24.42 s ★★☆ / 2.24 s ahead of the ghost"
}

test "a challenger has the same rooms to serve, and stays when the saved runs are erased" {
  set_time_limit(5m)
  tab = open_after(List.filled(3, 100))
  follow(tab, link_to(his_run(3), "Wanda Sharp"))
  prepare_to_skate(tab)
  run = skate_round(tab, Season(11).morning(3))
  expect clock(tab) == "26.28" and lead(tab) == "1.68 s behind Wanda Sharp"
  erase_runs(tab, [0, 1, 2])
  tab.store_file(key_of(Season(11).morning(3), run), none)
  wait(300ms)
  expect times(tab).is_empty() and on_show(tab) == "Mar 16" and clock(tab) == "26.28"
  tab.click("Start over")
  expect headline(tab) == "Wanda Sharp challenges you: 24.60 s on Mar 16"
}

test "a run counts just if the morning is open at its finish, whatever it was at the start" {
  set_time_limit(5m)
  (opens, season) = (each(true, false), Season(11))
  tab = open_after(List.filled(if opens { 3 } else { 4 }, 100))
  follow(tab, wandas_link())
  prepare_to_skate(tab)
  (eve, book) = (season.morning(3), json.encode(book_after(List.filled(4, 100), Season(11))))
  skate_quickly(tab, 0, () => {
    if clock(tab) != "10.00" { return }
    if opens {
      tab.store(:local, "logbook", book)
    } else {
      tab.store_file(key_of(eve, run_taking(100, eve)), none)
    }
  })

  expect clock(tab) == "24.66" and warnings(tab) == if opens { [] } else { locked }
  save_the_old_way(tab, book_after(List.filled(4, 100), Season(11)))
  expect times(tab)[3..].join(" ") == if opens { "2.00 24.66" } else { "2.00" }
}

test "each way of leaving brings back the usual ghost and the plain address" {
  set_time_limit(5m)
  (button, shown) = each(
    ("Leave the challenge", "Spring"),
    ("Spring", "Spring"),
    ("Mar 17 2.00", "Mar 17"),
    ("Next morning", "Mar 18"),
    ("Go there", "Spring"),
  )

  tab = open_after(List.filled(8, 100))
  follow(tab, wandas_link())
  expect headline(tab) == wandas_headline
  if button == "Go there" { tab.click("Hotel No. 11") }
  tab.click(button)
  expect on_show(tab) == shown and tab.address() == "/?hotel=11"
  expect not tab.has_text(css("body"), "Wanda") and not tab.is_visible("Leave the challenge")
  if shown != "Spring" { expect targets(tab)[0] == "Yesterday 2.00" }
}

test "a link takes over a tab in the middle of a run, and Back and Forward follow the address" {
  set_time_limit(5m)
  tab = open_game()
  tab.key_down("up")
  wait(500ms)
  tab.click("Hotel No. 11")
  follow(tab, wandas_link())
  expect headline(tab) == wandas_headline and clock(tab) == "0.00" and not tab.is_visible("Cancel")
  follow(tab, link_to(his_run(0), "Al"))
  expect headline(tab) == "Al challenges you: 35.00 s on Mar 13"

  tab.click("Hotel No. 11")
  tab.type("Hotel number", "77")
  tab.click("Go there")
  expect tab.address() == "/?hotel=77" and not tab.has_text(css("body"), "challenges")
  tab.back()
  expect headline(tab) == wandas_headline and tab.is_visible("Hotel No. 11")
  tab.back()
  expect on_show(tab) == "Mar 13" and tab.address() == "/?hotel=11"
  tab.forward()
  expect headline(tab) == wandas_headline
}

fn forged_link(trail: [Mark], day: Int) -> Text {
  "/?hotel=11#challenge=QWw.{shorthand.write(Mark.at(his_run(0).kitchen.center()), trail)}.{day}"
}

test "a damaged link says so, opens the player's own season, and changes nothing that's saved" {
  set_time_limit(5m)
  tab = open_after([1563])
  (whole, saved) = (wandas_link(), tab.stored_keys(:local).map(key => tab.stored(:local, key)))
  for link in [
    Text(whole.first_bytes(whole.size - 100)),
    forged_link(his_run(2).trail, 3),
    forged_link(his_run(1).trail, 0),
    forged_link(every_other(his_run(4).trail), 4),
    forged_link(run_taking(7, Season(11).morning(0)).trail, 0),
    whole.replace("hotel=11", "hotel=igloo"),
  ] {
    follow(tab, forged_link(his_run(0).trail, 1))
    expect headline(tab) == "Al challenges you: 35.00 s on Mar 14" and warnings(tab).is_empty()
    follow(tab, link)
    expect warnings(tab) == damaged and on_show(tab) == "Mar 14" and tab.address() == "/?hotel=11"
    expect times(tab) == ["31.26"] and targets(tab)[0] == "Yesterday 31.26"
  }

  follow(tab, whole.replace("hotel=11", "hotel=77"))
  expect warnings(tab) == damaged and tab.is_visible("Hotel No. 77")
  expect tab.stored_keys(:local).map(key => tab.stored(:local, key)) == saved
  tab.key_down("up")
  wait(200ms)
  expect warnings(tab).is_empty()
}

test "a damaged link says so over the time lapse too" {
  tab = open_after(List.filled(8, 100))
  follow(tab, "/?hotel=11#challenge=")
  expect warnings(tab) == damaged and headline(tab) == "Closed for the season"
}

test "the notice of a damaged link outlasts R, and goes when a morning is chosen" {
  tab = open_after([1563])
  follow(tab, "/?hotel=11#challenge=")
  expect warnings(tab) == damaged
  tab.press("r")
  wait(100ms)
  expect warnings(tab) == damaged
  tab.click("Mar 13 31.26")
  expect warnings(tab).is_empty()
}
