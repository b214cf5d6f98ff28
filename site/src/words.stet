// The words that several views share.
import ./rules/garden { Gardener, Planting }
import ./rules/plots { plot_name }
import ./session

// What's won or lost, and how the page says so. `the_match` follows "win", "lose" or "tie".
pub table Stake | the_match: Str | sure_win: Str             | tie: Str        | tied_headline: Str {
  one_game      | ""             | "a sure win"              | "a tie"         | "A tie"
  whole_match   | " the match"   | "a sure win of the match" | "tie the match" | "The match is a tie"
}

// A second game is played for the match.
pub live stake: Stake = if session.stage == :second_game { :whole_match } else { :one_game }

pub fn name_of(gardener: Gardener) -> Text {
  match (gardener, session.setup.opponent) {
    (:marigold, none) => "Marigold"
    (:violet, none) => "Violet"
    (:marigold, some(_)) => "You"
    (:violet, some(rival)) => rival.title
  }
}

pub fn leader(marigolds_lead: Int) -> Gardener {
  if marigolds_lead > 0 { :marigold } else { :violet }
}

// Whoever is ahead and what they do, as in "You win" or "Tortoise leads".
pub fn ahead(marigolds_lead: Int, verb: Str) -> Text {
  is_you = marigolds_lead > 0 and session.setup.opponent is not none
  "{name_of(leader(marigolds_lead))} {verb}{if is_you { "" } else { "s" }}"
}

pub fn in_words(planting: Planting) -> Text {
  article = if planting.seed == :ironwood { "an" } else { "a" }
  "{article} {planting.seed.title.lower_ascii()} at {plot_name(planting.plot)}"
}

pub fn signed(points: Int) -> Text {
  if points < 0 { "−{-points}" } else { "+{points}" }
}
