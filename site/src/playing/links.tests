// Ways for a page test to write and follow a challenge's link.
import test_tabs { BrowserTab, wait }
import ../rules/challenge { Challenge }
import ../rules/head_waiter
import ../rules/run { Run }
import ../rules/season { Season }
import ../rules/thaw { Day }

// The address of a challenge at hotel 11, as the page would write it.
pub fn link_to(run: Run, name: Str) -> Text {
  sent = Challenge.of(challenge.name_from(name), run.trail, Season(11).morning(run.shift.day))
  "/?hotel=11#{sent?.fragment() else panic("the run was refused")}"
}

pub fn follow(tab: BrowserTab, link: Str) {
  tab.visit(link)
  wait(300ms)
}

// Has the page write a link, and returns all of it.
pub fn copy_challenge(tab: BrowserTab, name: Str) -> Text {
  tab.click("Challenge a friend")
  tab.type("Your name", name)
  tab.click("Copy link")
  link = tab.copied() else panic("nothing was copied")
  expect tab.value("Link") == link and tab.is_visible("Copied.")
  tab.click("Close")
  link
}

pub fn without_site(link: Str) -> Text { "/?{link.cut('?').1 else ""}" }

pub fn his_run(day: Day) -> Run { head_waiter.skate_round(Season(11).morning(day)) }

pub fn wandas_link() -> Text { link_to(his_run(4), "Wanda Sharp") }

pub const wandas_headline = "Wanda Sharp challenges you: 25.66 s on Mar 17"
