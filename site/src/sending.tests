import test_tabs { css, open_blank_tab, role, wait }
import ./playing/links {
  copy_challenge, follow, his_run, wandas_headline, wandas_link, without_site,
}
import ./playing/opening { open_after, open_with_runs }
import ./playing/reading { clock, headline, times }
import ./rules/sample_runs { dawdling_run, reckless_run }
import ./rules/season { Season }
import ./wording { seconds }

with test_tabs

test "a best run is sent in a short link, under a name that's remembered" {
  set_time_limit(5m)
  tab = open_with_runs(List.filled_by(5, day => his_run(day)))
  expect headline(tab).starts_with("Mar 18") and not tab.is_visible("Challenge a friend")
  tab.click("Mar 17 25.66")
  tab.click("Challenge a friend")
  for letter in "Wanda Sharp".chars {
    key = if letter == ' ' { "space" } else { "{letter}" }
    tab.key_down(key)
    wait(100ms)
    tab.key_up(key)
  }

  expect tab.value("Your name") == "Wanda Sharp" and clock(tab) == "0.00"
  expect headline(tab).starts_with("Mar 17") and not tab.is_checked(role(:switch))
  tab.click("Copy link")
  link = tab.copied() else ""
  expect link.starts_with("http") and link.size <= 2000 and without_site(link) == wandas_link()

  tab.reload()
  tab.click("Mar 13 35.00")
  tab.click("Challenge a friend")
  expect tab.value("Your name") == "Wanda Sharp" and tab.value("Link").size <= 2000

  // The link is tried in the very tab that's still showing the other one.
  follow(tab, without_site(link))
  expect headline(tab) == wandas_headline and not tab.is_visible("Copy link")
}

test "no challenge is offered while a run is under way" {
  tab = open_after([1563])
  tab.click("Mar 13 31.26")
  expect tab.is_visible("Challenge a friend")
  tab.key_down("up")
  wait(200ms)
  expect not tab.is_visible("Challenge a friend")
  tab.press("p")
  expect not tab.is_visible("Challenge a friend")
}

test "a name shows just as it was typed, up to 20 characters" {
  set_time_limit(5m)
  tab = open_with_runs([his_run(0)])
  tab.click("Mar 13 35.00")
  for name in ["Зоя", "雪", "A&B #1 100%", "<b>Al</b>", "𠮷".repeat(20)] {
    follow(tab, without_site(copy_challenge(tab, name)))
    expect headline(tab) == "{name} challenges you: 35.00 s on Mar 13"
    expect tab.texts(css(".targets dt"))[0] == name
  }

  tab.click("Challenge a friend")
  tab.type("Your name", "W".repeat(23))
  expect tab.value("Your name") == "W".repeat(20)
}

test "a run that dawdles or crashes arrives whole, in another browser" {
  set_time_limit(5m)
  morning = Season(11).morning(0)
  run = if each(true, false) { dawdling_run(8999, morning) } else { reckless_run(morning, 1) }
  tab = open_with_runs([run])
  tab.click("Mar 13 {seconds(run.trail.size)}")
  link = without_site(copy_challenge(tab, "Al"))
  expect challenge.read(link.cut('#').1 else "", [morning])?.run == run

  friend = open_blank_tab(browser: "friend")
  friend.set_frame_rate(10)
  follow(friend, link)
  expect headline(friend) == "Al challenges you: {seconds(run.trail.size)} s on Mar 13"
  expect times(friend).is_empty()
}

test "a record that was edited in storage gets no link, and stays the record" {
  tab = open_after([1563])
  tab.click("Mar 13 31.26")
  tab.click("Challenge a friend")
  expect tab.has_text(role(:alert), "This run can’t be sent")
  expect not tab.is_visible("Copy link") and tab.count(css("dialog input")) == 0
  tab.click("Close")
  tab.reload()
  expect times(tab) == ["31.26"]
}
