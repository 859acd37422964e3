// A run that one player sends to another, and the part of a link that carries it.
import codec
import unicode
import ./judging { judge, passes }
import ./run { Mark, Run }
import ./season { Morning }
import ./shorthand

pub const longest_name = 20

const prefix = "challenge="

pub type Name = Text where unicode.grapheme_count(it) <= longest_name and not has_control(it)

// These would break a line, or turn the time that follows a name backward.
fn is_control(letter: Char) -> Bool {
  letter is '\u{0}'..='\u{1f}' | '\u{7f}'..='\u{9f}' | '\u{2028}'..='\u{202e}'
    | '\u{2066}'..='\u{2069}'
}

fn has_control(text: Str) -> Bool {
  for letter in text.chars {
    if is_control(letter) { return true }
  }

  false
}

// As much of some typing as a name can have.
pub fn name_from(typed: Str) -> Name {
  var kept = ""
  for letter in typed.chars {
    if not is_control(letter) { kept.push_char(letter) }
  }

  unicode.first_graphemes(kept, longest_name)
}

// Other files can only get one from the judge.
pub type Challenge { name: Name, pub readonly run: Run }
  claim @run.time() == @run.trail.size

pub fn Challenge.of(name: Name, trail: [Mark], morning: Morning) -> Challenge? {
  claim (result is not none) == passes(trail, morning)
  claim if result is some(made) {
    made.name == name and made.run.trail == trail and made.run.is_of(morning)
  }

  Challenge { name, run: try judge(trail, morning) }
}

pub fn Challenge.signed(self, name: Name) -> Challenge {
  claim result.name == name and result.run == @run

  Challenge { name, run: @run }
}

pub fn Challenge.sender(self) -> Text {
  for letter in @name.chars {
    if not (letter.is_space() or unicode.is_default_ignorable(letter)) {
      return unicode.trim(@name)
    }
  }

  "Anonymous"
}

pub fn Challenge.ticks(self) -> Int {
  claim @run.time() == result

  @run.trail.size
}

// What follows a link's #. The day comes last, so a link that's cut short is never mistaken for a
// whole one, and none ends in a sign that a chat would take for punctuation.
pub fn Challenge.fragment(self) -> Text {
  trail = shorthand.write(Mark.at(@run.kitchen.center()), @run.trail)
  "{prefix}{codec.base64_url(@name)}.{trail}.{@run.shift.day}"
}

// Whether a link is meant as a challenge, even if it's damaged.
pub fn is_in(fragment: Str) -> Bool { fragment.starts_with(prefix) }

// `mornings` are those of the link's hotel.
pub fn read(fragment: Str, mornings: [Morning]) -> Challenge? {
  // Whatever a link says, its run passes the judging, on the morning that the run is of.
  claim if result is some(found) {
    any morning in mornings {
      found.run.is_of(morning) and passes(found.run.trail, morning)
    }
  }

  (name, some(rest)) = (try fragment.strip_prefix(prefix)).cut('.') else return none
  (trail, some(day)) = rest.cut('.') else return none
  morning = try mornings.get(try day.to_int())
  marks = try shorthand.read(Mark.at(morning.round.kitchen.center()), trail)
  Challenge.of(try Name.of(try (try codec.from_base64(name)).utf8()), marks, morning)
}

// A run that passes the judging arrives just as it was sent, and so does its name.
pub proof fn arrives_as_sent(sent: Challenge, mornings: [Morning]) {
  require mornings.get(sent.run.shift.day) is some(morning)
    and sent.run.is_of(morning)
    and passes(sent.run.trail, morning)
  claim if sent.fragment() returns link and read(link, mornings) returns found {
    is_in(link) and found is some(arrived) and arrived.name == sent.name and arrived.run == sent.run
  }
}
