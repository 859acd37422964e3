// The keys that do something other than steer.
import widgets/shortcuts { Command, Listener }
import ./steering

pub type Shortcut = start_over | pause | hint

pub const commands = [
  Command { id: Shortcut.start_over, label: "Start over", keys: "r" },
  Command { id: Shortcut.pause, label: "Pause", keys: "p" },
  Command { id: Shortcut.hint, label: "Head waiter’s line", keys: "h" },
]

pub fn shortcut_for(key: KeyEvent, edit listener: Listener) -> Shortcut? {
  // Some layouts have a shortcut's letter in one of WASD's places.
  if steering.uses_key(key) { return none }
  shortcut = listener.press(key, commands)
  if key.repeat { none } else { shortcut }
}
