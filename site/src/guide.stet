// The rules, as a player reads them.
import widgets/dialog
import widgets/shortcuts
import ./keys
import ./pouch { Slice, habit_of }
import ./rules/bloom { call_bonus }
import ./rules/game { bursting_seeds, opening_seeds }
import ./rules/garden { Plant, Rain, Seed }

pub view Guide(on.close) {
  <dialog.Dialog class="guide" aria-label="How to play" on.close={on.close()}>
    <h2 tabindex="-1" autofocus>"How to play"</h2>
    <p>
      "Take turns burying one seed in a bare plot. It rains just once. For a week afterward, every "
      "drop that a plant drinks opens a flower. Flowers score, and so does calling the rain. The "
      "higher score wins."
    </p>
    <div class="kinds">
      for seed in Seed.all {
        <div>
          <Slice plant={Plant { seed, owner: :marigold }}/>
          <p><b>"{seed.title}, {seed.worth} a drop. "</b>{habit_of(seed)}</p>
        </div>
      }
    </div>
    <h3>"Water"</h3>
    <p>
      "The cloud swells as you plant. At first it holds a sprinkle, of {Rain.sprinkle.drops} drop a plot. "
      "At {Rain.soaking.from_seeds} seeds that’s a soaking of {Rain.soaking.drops}, "
      "and at {Rain.downpour.from_seeds} a downpour of {Rain.downpour.drops}. "
      "Brown loam gathers one drop more than pale sand, and the gray wash two. "
      "Poppies thrive in a light rain, and the deeper seeds in a heavy one."
    </p>
    <p>
      "A plant takes one drop a day from each plot that it reaches. Drops are never split, so if a "
      "plot hasn’t one for every plant that reaches it that day, none of them drinks there."
    </p>
    <h3>"Calling the shower"</h3>
    <p>
      "Once {opening_seeds} seeds are buried, you may give up your move to call the rain, which "
      "scores you {call_bonus} points. Your rival buries two last seeds, and then it falls. "
      "If nobody calls, it falls at {bursting_seeds} seeds, and nobody gets those points."
    </p>
    <h3>"Taking back a seed"</h3>
    <p>
      "Slipped? Take back, or the key U, returns the newest seed that a person buried to their "
      "pouch, and it’s their turn again. An opponent’s answer goes too, even a call. Each gardener "
      "gets one take-back a game, and between friends the seed’s owner spends theirs."
    </p>
    <p>
      "A person’s call stands, and so does every seed before it. Once the game’s last seed is "
      "buried the rain falls, and nothing can be taken back."
    </p>
    <h3>"Matches"</h3>
    <p>
      "Planting second is an edge, so New game also offers a match: two games in the same desert, "
      "with each gardener starting once. The higher total of both scores wins, bonuses included."
    </p>
    <p>
      "The second game is played for the match. The scales and the opponents count the lead from "
      "the first, while the forecast tiles and the scoreboard show the one game alone."
    </p>
    <p>
      "Your matches won, lost and tied against each opponent are kept, and shown in New game. Once "
      "you’ve buried a seed in a match, leaving it unfinished counts as a loss, even if you took "
      "that seed back."
    </p>
    <details>
      <summary>"Keys"</summary>
      <p>
        "On the board, the arrow keys choose a plot, Enter buries a seed and Escape puts it away."
      </p>
      <shortcuts.Sheet commands={keys.commands}/>
    </details>
    <footer><button class="primary" on.click={on.close()}>"Back to the desert"</button></footer>
  </dialog.Dialog>
}
