// A page test's keyboard is always QWERTY, so these make their own key presses.
fn shortcut_at(place: Str, typed: Str) -> Shortcut? {
  var listener = Listener()
  shortcut_for(KeyEvent { key: typed, code: place }, edit listener)
}

test "skating south on a Colemak keyboard doesn't start the run over" {
  expect shortcut_at("KeyS", "r") is none
}

test "no layout turns a steering key into a shortcut" {
  place = each("KeyW", "KeyA", "KeyS", "KeyD")
  for letter in u8('!')..=u8('~') { expect shortcut_at(place, "{Char(letter)}") is none }
}

test "a shortcut follows its letter to any other place" {
  place = each("KeyR", "KeyP", "KeyH", "KeyO", "KeyJ")
  for command in commands { expect shortcut_at(place, command.keys) == command.id }
}

test "a shortcut acts once, however long its key is held" {
  for command in commands {
    var listener = Listener()
    presses = [false, true, true].map(repeat => KeyEvent { key: command.keys, repeat })
    expect presses.filter_map(key => shortcut_for(key, edit listener)) == [command.id]
  }
}

test "the shortcuts work on a Russian keyboard" {
  expect shortcut_at("KeyR", "к") == :start_over and shortcut_at("KeyP", "з") == :pause
  expect shortcut_at("KeyH", "р") == :hint and shortcut_at("KeyS", "ы") is none
}
