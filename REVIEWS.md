# Reviews

## 2027-01-08, at 88646c9

I drove the built page in Chromium. I played 42 random matches in desert 1, against each opponent and
a friend, moving between two tabs, with reloads and 82 take-backs. A separate model of README.md's
rules agreed with every score, forecast tile, worst case, verdict, best reply and result, and on when
Take back was allowed. Each take-back restored the pouch, tiles and scales, and a seed that was buried
again got the same answer.

I also tried double clicks, held keys, U under each dialog, a frozen tab, the Back button, full and
blocked storage, damaged saves, extreme desert numbers, and the longest header at 1366 and 390 wide.

### Bugs

**1. A double click on a button of "Call the one shower?" also buries a seed.** All of these are in
desert 1, in a window of 1366 by 800, with a mouse on the middle of the button. The first two happen
alike with 60, 130 and 250 ms between the clicks.

- Against the Tortoise, you first: poppy D3, ironwood C2, poppy D7, ironwood C7, poppy F4, ironwood F5.
  Press Call the shower, and double-click Not yet.
  - Right: the dialog closes and nothing changes. The player said no, and never chose a plot.
  - Seen: a poppy of yours is buried at D8, which was under the button, and your turn is gone.
- Two people, Marigold first: ironwood E4, lily E3, poppy A3, poppy D8, lily A1, lily A6. Press Call the
  shower, and double-click Let it rain.
  - Right: "Violet’s last two seeds". SPEC.md grants the rival two last moves.
  - Seen: "Violet’s last seed". Marigold's click has buried a poppy of Violet's at D9.
- Against the Tortoise, which starts: ironwood E4, ironwood D7, poppy C6, poppy E2, lily E7, lily F4,
  ironwood B3, poppy C2, poppy F6, ironwood C4, lily D6, lily D4, poppy A5, ironwood F2, lily E3. Press
  Call the shower, and double-click Not yet.
  - Right: it's still your turn, with one seed to go.
  - Seen: a poppy at D8 bursts the cloud. Take back is disabled, so this one can't be undone. In a
    match's second game, the result goes into the record.

**2. A record that can't be read can start again without a word.** Finish a match against the
Tortoise, and stay on its last screen. Cut the end off the browser's saved `record`, which in my run
had three wins against the Tortoise and one against the Coyote. Reload, and open New game.

- Right: "Your record couldn’t be read, so it starts again." README.md says "it starts again, and New
  game says so".
- Seen: New game shows 1 won against the Tortoise and 0 against the Coyote, and nothing on the page
  says why. It's also silent if the record is damaged during a match that's then finished before New
  game is opened. With a single game on the screen, the notice does show.

### For the owner to decide

- **A tab of an earlier release gives back a take-back,** as README.md warns. Between friends, Violet
  took back a seed, buried another in a tab of e4f3c3c, and took that back too. The ticket rules that
  out "whatever is open in another tab". An old tab that was only left open did no harm in one try.
- **A release from before matches turns a match into a single game,** which README.md doesn't mention.
  One seed buried in 46890a9, during a second game, dropped the first game and the match's number from
  the save. So that match is never recorded.
- **A take-back that isn't saved isn't spent.** With storage full, the page says that it couldn't save.
  After a reload the seed is buried again, and Take back is enabled. A killed browser lost its latest
  saves too, as README.md warns.
- **A slip on the game's last seed can't be taken back,** nor one that the opponent answers with the
  last seed. README.md says so, but the ticket makes no such exception.
- **Between friends, a double click on Take back spends both take-backs,** and removes both seeds. The
  ticket wants a second press to do that, but holding U is guarded against just this.
- **A game in which an opponent called before the bonus is set aside,** as README.md warns. The page
  says so.

I couldn't make racing tabs lose a take-back, in 30 tries timed around the opponent's save.
