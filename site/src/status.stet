// Says whose turn it is, and what has just happened.
import ./rules/garden { Gardener }
import ./session
import ./words { in_words, name_of }

pub view Status() {
  <div role="status">
    <h2 class="headline {session.current.turn.name}">{headline()}</h2>
    <p class="news">{news()}</p>
  </div>
}

fn headline() -> Text {
  name = name_of(session.current.turn)
  if session.is_opponents_turn { return "{name} is thinking…" }
  whose = if session.setup.opponent is none { "{name}’s" } else { "Your" }
  if session.current.caller is none { return "{whose} turn" }
  if session.current.seeds_to_go() == 2 { "{whose} last two seeds" } else { "{whose} last seed" }
}

fn news() -> Text {
  if session.is_game_unreadable {
    return "Your saved game couldn’t be read, so here’s a new one. Pick a seed and bury it in a plot."
  }

  if session.just_taken_back is some(slip) {
    return "{name_of(slip.gardener)} took back {in_words(slip.planting)}."
  }

  if session.current.caller is some(caller) { return news_of_call(caller) }
  if session.moves.last() is some(:plant(planting)) {
    return "{name_of(session.current.turn.rival())} buried {in_words(planting)}."
  }

  "Pick a seed and bury it in a plot. It will rain just once, and each drop your plants drink opens a flower."
}

fn news_of_call(caller: Gardener) -> Text {
  called = "{name_of(caller)} called the shower!"
  verdict = session.opponent_verdict else return called
  upsets = if verdict.upsets == 0 { "none" } else { verdict.upsets.with_commas() }
  "{called} It tested all {verdict.tested.with_commas()} pairs of seeds you could bury, and {upsets} would win or tie{words.stake.the_match}."
}
