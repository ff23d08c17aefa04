// The keyboard.
import widgets/shortcuts { Command }
import ./moves
import ./screens

pub type Key = left | right | swap | pour | tip | mend | call_off | pause

pub live commands = [
  Command { id: Key.left, label: "Walk left", keys: "left" },
  Command { id: Key.right, label: "Walk right", keys: "right" },
  Command { id: Key.swap, label: "Pick up, set down or swap", keys: "down" },
  Command { id: Key.pour, label: "Go to the window and pour", keys: "p" },
  Command { id: Key.tip, label: "Tip it into the vessel where you stand", keys: "t" },
  Command { id: Key.mend, label: "Patch a hole, or pry a patch off", keys: "up" },
  Command { id: Key.call_off, label: "Call off all that’s waiting", keys: "backspace" },
  Command { id: Key.pause, label: "Pause", keys: "escape" },
]

var listener = shortcuts.Listener()

pub fn press(event: KeyEvent) {
  if screens.phase != :playing { return }
  pressed = @listener.press(event, @commands) else return
  match pressed {
    :left => moves.step(-1, event.repeat)
    :right => moves.step(1, event.repeat)
    // Holding one of the others would undo and redo its errand.
    _ if event.repeat => {}
    :swap => moves.ask(:swap)
    :pour => moves.ask(:pour)
    :tip => moves.ask(:tip)
    :mend => moves.ask(:mend)
    :call_off => moves.call_off()
    :pause => screens.pause()
  }
}
