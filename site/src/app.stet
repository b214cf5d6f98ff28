import widgets/dialog
import widgets/toasts
import ./board { Board }
import ./caption { Caption }
import ./days { Days }
import ./forecast { Forecast, ForecastSwitch }
import ./gestures
import ./guide { Guide }
import ./harvest { Harvest }
import ./keys
import ./new_game { NewGame }
import ./opponent_turn
import ./pouch { Pouch }
import ./record_book
import ./rules/record { result_on_leaving }
import ./scales { Scales }
import ./session
import ./shower
import ./standing { Standing }
import ./status { Status }
import ./take_back { TakeBackButton }

// These cover every handler and task. A game changes only through `session.save`, which adds at
// most one allowed move, or by Take back. Only the two views that offer the next game can replace
// it.
claim never uses Storage.set except [
  session.save,
  session.take_back,
  session.start,
  session.start_second_game,
  record_book.add,
  ForecastSwitch,
]

claim never uses session.take_back except [TakeBackButton, keys.run_shortcut]
claim never uses session.start except [NewGame, Harvest]
claim never uses session.start_second_game except [Harvest]

// The record hears only from the session, and only starting a new game can forfeit a match.
claim never uses record_book.add except [session.save, session.start, session.catch_up_the_record]
claim never uses result_on_leaving except [session.start]

// The opponent's moves come from its own task, and a person calls only after saying yes to it.
claim never uses session.save except [session.play, opponent_turn.play_opponent]

claim before session.play(move) {
  if move is :call { dialog.confirm returned true }
}

// Chance only picks a new game's desert. So tabs that each work out the opponent's move agree on
// it.
claim never uses Random except [session.start]

view Page() {
  var shows_guide = false
  var is_setting_up = false

  <main
    class="dark"
    class.second-game={session.stage == :second_game}
    on.mount={gestures.stop_echoes()}
    on.mousedown={gestures.judge_page_press(event)}
    on.mouseup={gestures.remember_click(event)}
    on.keydown={keys.run_shortcut(event)}
  >
    <header>
      <h1>"Call the One Shower"</h1>
      <Standing/>
      <ForecastSwitch/>
      <TakeBackButton/>
      <button on.click={@shows_guide = true}>"How to play"</button>
      <button on.click={@is_setting_up = true}>"New game"</button>
    </header>
    <section class="desert"><Board/><Caption/></section>
    <aside>
      if shower.is_on {
        <Days/>
        <Harvest/>
      } else {
        <Status/>
        <Pouch/>
        <Forecast/>
        <Scales/>
      }
    </aside>
    if @shows_guide { <Guide on.close={@shows_guide = false}/> }
    if @is_setting_up { <NewGame on.close={@is_setting_up = false}/> }
    <dialog.ConfirmDialog/>
    <toasts.ToastList/>
  </main>
}
