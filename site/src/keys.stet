// The shortcuts that work anywhere on the page.
import widgets/shortcuts { Command }
import ./gestures
import ./hand
import ./rules/garden { Seed }
import ./scales
import ./take_back

pub type Shortcut = pick(Seed) | call | take_back

pub const commands: List<Command<Shortcut>> = [
  Command { id: :pick(:poppy), label: "Pick a poppy", keys: "1" },
  Command { id: :pick(:lily), label: "Pick a ghost lily", keys: "2" },
  Command { id: :pick(:ironwood), label: "Pick an ironwood", keys: "3" },
  Command { id: :call, label: "Call the shower", keys: "c" },
  Command { id: :take_back, label: "Take back a seed", keys: "u" },
]

var listener = shortcuts.Listener()

pub fn run_shortcut(event: KeyEvent) {
  match @listener.press(event, commands) {
    some(:pick(seed)) => hand.pick(seed)
    some(:call) => scales.offer_call()
    some(:take_back) => if not gestures.is_held(event) { take_back.return_seed() }
    none => {}
  }
}
