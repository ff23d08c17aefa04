// The keyboard.
import widgets/shortcuts { Command }
import ./game

pub type Key = left | right | swap | pour | tip | mend | call_off | pause

pub live commands = [
  Command { id: Key.left, label: "Walk left", keys: "left" },
  Command { id: Key.right, label: "Walk right", keys: "right" },
  Command { id: Key.swap, label: "Pick up, set down or swap", keys: "down" },
  Command { id: Key.pour, label: "Go to the window and pour", keys: "p" },
  Command { id: Key.tip, label: "Tip it into the vessel where you stand", keys: "t" },
  Command { id: Key.mend, label: "Patch a hole, or pry a patch off", keys: "up" },
  Command { id: Key.call_off, label: "Call off all that’s waiting", keys: "backspace" },
  Command { id: Key.pause, label: "Pause", keys: "escape" },
]

var listener = shortcuts.Listener()

pub fn press(event: KeyEvent) {
  if game.phase != :playing { return }
  pressed = @listener.press(event, @commands) else return
  match pressed {
    :left => game.step(-1, event.repeat)
    :right => game.step(1, event.repeat)
    // Holding one of the others would undo and redo its errand.
    _ if event.repeat => {}
    :swap => game.ask(:swap)
    :pour => game.ask(:pour)
    :tip => game.ask(:tip)
    :mend => game.ask(:mend)
    :call_off => game.call_off()
    :pause => game.pause()
  }
}
