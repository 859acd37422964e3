// A page test's keyboard is always QWERTY, so these make their own key presses.
fn shortcut_at(place: Str, typed: Str) -> Shortcut? {
  var listener = Listener()
  shortcut_for(KeyEvent { key: typed, code: place }, edit listener)
}

// Colemak, for one, has R where S would be.
test "no layout turns a steering key into a shortcut" {
  place = each("KeyW", "KeyA", "KeyS", "KeyD")
  for letter in u8('!')..=u8('~') { expect shortcut_at(place, "{Char(letter)}") is none }
}

test "a shortcut follows its letter to any other place" {
  place = each("KeyR", "KeyP", "KeyH", "KeyO", "KeyJ")
  for command in commands { expect shortcut_at(place, command.keys) == command.id }
}

test "a shortcut acts once, however long its key is held" {
  for command in commands {
    var listener = Listener()
    presses = [false, true, true].map(repeat => KeyEvent { key: command.keys, repeat })
    expect presses.filter_map(key => shortcut_for(key, edit listener)) == [command.id]
  }
}

test "the shortcuts work on a Russian keyboard" {
  expect shortcut_at("KeyR", "к") == :start_over and shortcut_at("KeyP", "з") == :pause
  expect shortcut_at("KeyH", "р") == :hint and shortcut_at("KeyS", "ы") is none
  expect shortcut_at("KeyB", "и") == :take_back
}

const shortcut_places = [
  ("KeyR", Shortcut.start_over),
  ("KeyP", Shortcut.pause),
  ("KeyB", Shortcut.take_back),
  ("KeyH", Shortcut.hint),
]

// Hindi and Thai have vowel and tone signs in these places, which Unicode counts as marks.
test "a letter of any other alphabet acts by its place, once, and steering still wins" {
  for letter in "кзрыКЗРіρπηרפיقحاռპㄱㅔพย้ीजपす".chars {
    for (place, shortcut) in shortcut_places {
      var listener = Listener()
      presses = [false, true, true].map(repeat => KeyEvent { key: "{letter}", code: place, repeat })
      expect presses.filter_map(key => shortcut_for(key, edit listener)) == [shortcut]
    }

    for place in ["KeyW", "KeyA", "KeyS", "KeyD", "KeyO", "Period", "BracketLeft", ""] {
      expect shortcut_at(place, "{letter}") is none
    }
  }
}

test "a Latin letter, a sign or a named key never acts by its place" {
  expect shortcut_at("KeyR", "p") == :pause
  for typed in ["l", "é", "ı", "Ř", "ß", "ơ", "ệ", "ə", "\u{301}", ";", "№", "٣", "Dead", ""] {
    for (place, _) in shortcut_places { expect shortcut_at(place, typed) is none }
  }
}

test "the browser's own shortcuts, and typing in a field, are left alone in any alphabet" {
  var listener = Listener()
  key = KeyEvent { key: each("r", "к"), code: "KeyR" }
  for other in [
    KeyEvent { ..key, ctrl: true },
    KeyEvent { ..key, meta: true },
    KeyEvent { ..key, alt: true },
    KeyEvent { ..key, in_text_field: true },
  ] {
    expect shortcut_for(other, edit listener) is none
  }
}
