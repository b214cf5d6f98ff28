// The shortcuts that work anywhere on the page.
import widgets/shortcuts { Command }
import ./hand
import ./rules/garden { Seed }
import ./scales

pub type Shortcut = pick(Seed) | call

pub const commands: List<Command<Shortcut>> = [
  Command { id: :pick(:poppy), label: "Pick a poppy", keys: "1" },
  Command { id: :pick(:lily), label: "Pick a ghost lily", keys: "2" },
  Command { id: :pick(:ironwood), label: "Pick an ironwood", keys: "3" },
  Command { id: :call, label: "Call the shower", keys: "c" },
]

var listener = shortcuts.Listener()

pub fn press(event: KeyEvent) {
  match @listener.press(event, commands) {
    some(:pick(seed)) => hand.pick(seed)
    some(:call) => scales.offer_call()
    none => {}
  }
}
