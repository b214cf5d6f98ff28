// The positions that several tests share. All are in desert 1, where "." is sand, "l" is loam, "w"
// is the wash and "#" is rock. Seeds are buried in turn, and the comments have marigold first.
//
//     A      . . . . . .
//     B     # . . . # . #
//     C    . . . . l l l l
//     D   l l l l l w w l w
//     E    w w w w w l w w
//     F     l l l w . l l
//     G      . . l l . .
import ./game { Move }
import ./garden { Planting }
import ./helpers { SavedGame, buried, called, first_game, ironwood, lily, poppy }
import ./opponent { Opponent }

// In a sprinkle each of marigold's poppies leaves one of violet's ironwoods too dry to wake.
pub fn poppy_rush() -> List<Planting> {
  [poppy("D3"), ironwood("C2"), poppy("D7"), ironwood("C7"), poppy("F4"), ironwood("F5")]
}

// The same with the colors swapped, and violet to move.
pub fn caught_napping() -> List<Planting> {
  [
    ironwood("C2"), poppy("D3"), ironwood("C7"), poppy("D7"), ironwood("F5"), poppy("F4"),
    lily("A1"),
  ]
}

// Violet is to move. What's at stake in a call depends on where marigold's last poppy went.
pub fn close_race(last_poppy: Str) -> List<Planting> {
  [
    ironwood("E6"),
    poppy("D7"),
    ironwood("C3"),
    poppy("D3"),
    ironwood("E4"),
    ironwood("F4"),
    poppy(last_poppy),
  ]
}

// If violet calls now, one reply ties and none wins.
pub fn one_way_out() -> List<Planting> {
  [
    ironwood("C3"), poppy("C2"), ironwood("E6"), poppy("D7"), ironwood("D4"), poppy("E4"),
    poppy("D3"),
  ]
}

// Marigold is to move, and has the only ironwood, with a lily of violet's in its shade.
pub fn the_six() -> List<Planting> {
  [ironwood("E4"), lily("E3"), poppy("A3"), poppy("D8"), lily("A1"), lily("A6")]
}

// Violet is to move. An ironwood at E4 is best for the downpour, but would leave marigold a sure
// win.
pub fn tempting_ironwood() -> List<Planting> {
  [ironwood("E5"), ironwood("C4"), poppy("D5"), ironwood("E6"), poppy("E7")]
}

// Fifteen seeds, so that violet's next one bursts the cloud.
pub fn all_but_one() -> List<Planting> {
  [
    ironwood("E4"), ironwood("D7"), poppy("C6"), poppy("E2"), lily("E7"), lily("F4"),
    ironwood("B3"), poppy("C2"), poppy("F6"), ironwood("C4"), lily("D6"), lily("D4"),
    poppy("A5"), ironwood("F2"), lily("E3"),
  ]
}

// Two last seeds after the six. The poppy at D8 leaves them too dry to wake.
pub fn dry_ironwoods() -> List<Planting> { [ironwood("C7"), ironwood("C8")] }

// Whoever plants first calls after the six, and wins by 35.
pub fn rout() -> List<Move> { called(the_six(), dry_ironwoods()) }

// Nobody calls. With the last lily at A4 or A1, whoever plants first wins by 10 or 8, and with it
// at C7 loses by 3.
pub fn burst(last_lily: Str) -> List<Move> { buried(all_but_one() + [lily(last_lily)]) }

// A match's first game between friends, which marigold called and won 64 to 29.
pub fn won_by_35() -> SavedGame { first_game(none, :marigold, rout()) }

// A match's first game, which marigold called and won 54 to 38.
pub fn won_by_16(rival: Opponent?) -> SavedGame {
  first_game(rival, :marigold, called(poppy_rush(), [poppy("D2"), poppy("E6")]))
}

// A match's first game, which the opponent began and you ended with a lily.
pub fn ended_at(last_lily: Str, rival: Opponent) -> SavedGame {
  first_game(rival, :violet, burst(last_lily))
}

// The jackrabbit has gambled, and you've buried one of your two seeds.
pub const called_by_jackrabbit =
  `{"setup":{"desert_number":1,"opponent":"jackrabbit","first":"marigold"},"moves":[`
    + `{"plant":{"seed":"ironwood","plot":35}},{"plant":{"seed":"poppy","plot":27}},`
    + `{"plant":{"seed":"ironwood","plot":15}},{"plant":{"seed":"poppy","plot":23}},`
    + `{"plant":{"seed":"ironwood","plot":33}},{"plant":{"seed":"ironwood","plot":41}},`
    + `{"plant":{"seed":"poppy","plot":43}},"call",{"plant":{"seed":"poppy","plot":4}}],`
    + `"verdict":{"tested":3280,"upsets":15,"strongest":`
    + `{"first":{"seed":"poppy","plot":14},"second":{"seed":"lily","plot":34},"lead":-6}}}`

// As the first release saved it, before a call had a bonus.
pub const called_before_the_bonus =
  `{"setup":{"desert_number":1,"opponent":"jackrabbit","first":"marigold"},"moves":[`
    + `{"plant":{"seed":"ironwood","plot":14}},{"plant":{"seed":"poppy","plot":23}},`
    + `{"plant":{"seed":"ironwood","plot":19}},{"plant":{"seed":"poppy","plot":27}},`
    + `{"plant":{"seed":"ironwood","plot":42}},{"plant":{"seed":"poppy","plot":41}},`
    + `{"plant":{"seed":"lily","plot":0}},"call",{"plant":{"seed":"poppy","plot":4}}],`
    + `"verdict":{"tested":3280,"upsets":19,"strongest":`
    + `{"first":{"seed":"poppy","plot":22},"second":{"seed":"poppy","plot":35},"lead":-7}}}`
