// The keys that do something other than steer.
import unicode
import widgets/shortcuts { Command, Listener }
import ./steering

pub type Shortcut = start_over | pause | take_back | hint

pub const commands = [
  Command { id: Shortcut.start_over, label: "Start over", keys: "r" },
  Command { id: Shortcut.pause, label: "Pause", keys: "p" },
  Command { id: Shortcut.take_back, label: "Back 2 s", keys: "b" },
  Command { id: Shortcut.hint, label: "Head waiter’s line", keys: "h" },
]

pub fn shortcut_for(key: KeyEvent, edit listener: Listener) -> Shortcut? {
  // Some layouts have a shortcut's letter in one of WASD's places.
  if steering.uses_key(key) { return none }
  shortcut = listener.press(in_latin(key), commands)
  if key.repeat { none } else { shortcut }
}

// A letter of another alphabet stands for the one that a QWERTY keyboard has in its place.
fn in_latin(key: KeyEvent) -> KeyEvent {
  letter = key.code.strip_prefix("Key") else return key
  for typed in key.key.chars {
    if is_of_other_alphabet(typed) { return KeyEvent { ..key, key: letter.lower_ascii() } }
  }

  key
}

// Some alphabets, such as Hindi's, write their vowels as marks.
fn is_of_other_alphabet(typed: Char) -> Bool {
  (unicode.is_letter(typed) or unicode.mark_category(typed) is not none)
    and unicode.script(typed) is not :latin | :common | :inherited
}
