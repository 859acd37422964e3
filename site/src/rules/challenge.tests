import random
import ./head_waiter
import ./sample_runs { dawdling_run, reckless_run }
import ./season { Season }
import ./thaw { morning_count }

fn mornings_at_11() -> List<Morning> {
  season = Season(11)
  List.filled_by(morning_count, day => season.morning(day))
}

fn link_to(run: Run, typed: Str, mornings: [Morning]) -> Text {
  sent = Challenge.of(name_from(typed), run.trail, mornings[run.shift.day])
  sent?.fragment() else panic("the run was refused")
}

test "a run that dawdles, or scrapes and crashes, arrives with the same place at every tick" {
  mornings = mornings_at_11()
  for run in [dawdling_run(8999, mornings[0]), reckless_run(mornings[0], 1)] {
    expect read(link_to(run, "Wanda", mornings), mornings)?.run == run
  }
}

test "a name arrives as it was typed, in any alphabet, and a blank one is Anonymous" {
  mornings = mornings_at_11()
  run = head_waiter.skate_round(mornings[4])
  for name in ["Зоя", "雪", "A&B #1 100%", "<b>Al</b>", "J. R.", "می‌نا", "𠮷".repeat(20)] {
    expect read(link_to(run, name, mornings), mornings)?.sender() == name
  }

  for blank in ["", "  ", "\u{3000}"] {
    expect read(link_to(run, blank, mornings), mornings)?.sender() == "Anonymous"
  }
}

// Every code that Unicode lists under a property.
fn codes_with(property: Str) -> List<Text> {
  ranges = unicode.property_ranges(property) else panic("it's a property")
  var codes = List<Text>()
  for range in ranges.chunks(2) {
    for code in range[0]..=range[1] { codes.push("{Char(code)}") }
  }

  codes
}

test "any mix of spaces and invisible codes is Anonymous, and one that has more is left alone" {
  morning = Season(11).morning(4)
  sent = Challenge.of("", head_waiter.skate_round(morning).trail, morning) else panic("refused")
  blanks = codes_with("White_Space") + codes_with("Default_Ignorable_Code_Point")
  var rng = random.new(1)
  for code in blanks {
    mix = code + blanks[rng.below(blanks.size)] + " \u{200b}"
    for blank in [code, mix] { expect sent.signed(name_from(blank)).sender() == "Anonymous" }
    for sign in ["A", ".", "雪", "❄", "\u{301}", "\u{2800}"] {
      name = name_from("{mix}{sign}{code}")
      expect sent.signed(name).sender() == unicode.trim(name)
    }
  }
}

test "a name is cut to 20 characters, each with its marks, and loses its control codes" {
  for letter in ["W", "雪", "𠮷", "e\u{301}", "कि"] {
    expect name_from(letter.repeat(21)) == letter.repeat(20)
  }

  expect name_from("A\n\u{2069}\u{202e}l") == "Al"
}

test "any typing makes a name, which typing it again doesn't change" (typed: Text) {
  expect name_from(name_from(typed)) == name_from(typed)
}

// Friends have links like this one, so a change to how they're written has to be deliberate.
test "a link gives the name, the trail and the day, and is refused if any can't be read" {
  mornings = mornings_at_11()
  run = head_waiter.skate_round(mornings[4])
  trail = shorthand.write(Mark { x: 3712, y: 1856 }, run.trail)
  expect link_to(run, "Al", mornings) == "challenge=QWw.{trail}.4"
  expect read("challenge=QWw.{trail}.4", mornings)?.ticks() == 1283
  for day in ["", "-1", "8", "4.4", "Mar17"] {
    expect read("challenge=QWw.{trail}.{day}", mornings) is none
  }

  for name in ["!", "_w", codec.base64_url("W".repeat(21)), codec.base64_url("Al\u{202e}")] {
    expect read("challenge={name}.{trail}.4", mornings) is none
  }
}

// An earlier version of the page wrote this, for the head waiter's Mar 17.
const old_link = [
  "challenge=V2FuZGEgU2hhcnA.oAKCCGoAKGhChoYIYIQoaSIW0SAYSxBEFFmxRjUICIkgmCGITRJpYhIlphIAaWAhIE",
  "paQAAgEkpYJAl2UgpCpCAKQCCUgBAnGVMAXBBycYMCBEJGDCMgIWYSBEpSSlaEAGhAAkkIM1TUyhGEgZSRgQiQGhlIlI",
  "WQCFhYAQhIGEiWkACAEpAhEoAJaUAaWEhSlISAQRyMLFSxREVkQEBqK1LYdoiKmpKKgIKITQggICCGKEhiCEICAAaISo",
  "TRIaaQhIEpaSEMMBRcATIGBiRgYGAAYGEkBCUgSlaAQggl0SBETNXNFSxHISxLCMIQYQEhYawhgYgYgQhNUEIAFgaUAE",
  "AAUhAEAASWEhSEIRKwIGynNBKYSASWBIQEIAQCFhCWWQEhAQIRaBbYI2LQo2CpihiCkIqYKSkIAYCAEBCAGlkgQSAWlo",
  "QAAAhGkABAASWMIBAElpSEAaxpSUAJRJAFCEAQBJSECFAASSFISWlhhAhSEpQAAAlhISEAAABBYEBAABIBIawlkYc0XV",
  "dQ__8_z_39pRAJEjAQQFFQEBQQBYQFhorQKkNE0aShpoA2SKbRoAoChKAhtSEpKCEgggAJKwjJIcWVMDAEREBWBSUGFA",
  "BSQQQCFpYhaEhCAWARYSCNQmJ0CYqINgKgoKAgh2SpYKBIaEhgIWpSAAJAhCWgaWFgRDGMYRQQxhUlrGGkAgSAaEgilo",
  "AgACFhISAhSgFoSlgDJCwYMkDJgZCxrISwpWBCUkAEJSBWhAYQYQQhNUpdFoJaYIQCAAIWlCcIBBBSEFIUJlphYlJAYW",
  "IQBAlAGlCFCjGgUqxomlgpSSSaUISAgnQI1gNJiIgKKbZKKCCk2WggCkCgACgAChIIaaRpdEKSSGpkJiRmYMGREYcgBC",
  "U.4",
]

test "an old link still opens, with the same name and time" {
  sent = read(old_link.join(""), mornings_at_11())
  expect sent?.sender() == "Wanda Sharp" and sent?.ticks() == 1283
}

test "a link that's cut short anywhere is refused" {
  mornings = mornings_at_11()
  link = link_to(head_waiter.skate_round(mornings[4]), "Wanda Sharp", mornings)
  for size in 0..link.size { expect read(link[..size], mornings) is none }
}
