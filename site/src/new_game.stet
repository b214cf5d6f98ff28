// The dialog that sets up a game or a match.
import widgets/dialog
import ./record_book { RecordNotice }
import ./rules/opponent { Opponent }
import ./rules/record { is_lost_by_leaving }
import ./session
import ./words { name_of }

table manner_of(rival: Opponent) -> Str {
  :jackrabbit => "Easy. Plants in a hurry, and loves to gamble on an early call."
  :coyote     => "Medium. Watches both you and the cloud, and gambles only when it’s losing."
  :tortoise   => "Hard. Plans for the downpour, looks out for your call, and calls only when it can’t lose."
}

pub view NewGame(on.close) {
  var rival = session.setup.opponent
  var goes_first = session.setup.at_the_beginning().first == :marigold
  var is_match = session.stage != :single_game
  live is_forfeit = is_lost_by_leaving(session.saved_game)

  fn begin() {
    session.start(@rival, if @goes_first { :marigold } else { :violet }, @is_match)
    on.close()
  }

  <dialog.Dialog aria-label="New game" on.close={on.close()}>
    <form on.submit={begin()}>
      <h2>"Choose your rival"</h2>
      <div class="rivals">
        for choice in Opponent.all {
          <Rival
            title={choice.title}
            manner={manner_of(choice)}
            record={record_book.counts_against(choice)}
            aria-pressed={@rival == choice}
            on.click={@rival = choice}
          />
        }
        <Rival
          title="A friend"
          manner="Two gardeners take turns at this screen."
          aria-pressed={@rival is none}
          on.click={@rival = none}
        />
      </div>
      <RecordNotice/>
      <div class="segmented" role="group" aria-label="How many games">
        <button type="button" aria-pressed={not @is_match} on.click={@is_match = false}>
          "One game"
        </button>
        <button type="button" aria-pressed={@is_match} on.click={@is_match = true}>
          "A match of two"
        </button>
      </div>
      <label>
        <input type="checkbox" checked={edit @goes_first}/>
        if @rival is none { "Marigold plants first" } else { "I plant first" }
      </label>
      if @is_forfeit {
        <p class="alert warning">
          "Leaving this match counts as a loss against the {name_of(:violet)}."
        </p>
      } else if session.is_under_way {
        <p class="muted">{warning()}</p>
      }
      <footer>
        <button type="button" on.click={on.close()}>"Cancel"</button>
        <button class="primary">"Start"</button>
      </footer>
    </form>
  </dialog.Dialog>
}

fn warning() -> Text {
  "This ends the {if session.stage == :single_game { "game" } else { "match" }} that you’re playing."
}

view Rival(title: Str, manner: Str, record: Text? = none, ...button) {
  <button type="button" class="plain tile" ...>
    <span>
      <b>{title}</b>if record is some(counts) { <small class="record">{counts}</small> }
    </span>
    <small>{manner}</small>
  </button>
}
