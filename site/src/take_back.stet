// Lets a player take back a seed that was a slip.
import icons { Icon }
import ./hand
import ./session

pub fn return_seed() {
  if not session.can_take_back { return }
  session.take_back()

  // Held over the plot that it came from, the seed would look as if it were still buried.
  hand.hold_over(none)
}

pub view TakeBackButton() {
  <button class="take-back" disabled={not session.can_take_back} on.click={return_seed()}>
    <Icon name={icons.undo_2}/>"Take back"
  </button>
}
