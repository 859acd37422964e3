// A page test's keyboard is always QWERTY, so these make their own key presses.
fn shortcut_at(place: Str, typed: Str) -> Shortcut? {
  var listener = Listener()
  shortcut_for(KeyEvent { key: typed, code: place }, edit listener)
}

test "skating south on a Colemak keyboard doesn't start the run over" {
  expect shortcut_at("KeyS", "r") is none
}
