# Reviews

## 2027-01-08, at 88646c9

I drove the built page in Chromium. I played 42 random matches in desert 1, against each opponent and
a friend, moving between two tabs, with reloads and 82 take-backs. A separate model of README.md's
rules agreed with every score, forecast tile, worst case, verdict, best reply and result, and on when
Take back was allowed. Each take-back restored the pouch, tiles and scales, and a seed that was buried
again got the same answer.

I also tried double clicks, held keys, U under each dialog, a frozen tab, the Back button, full and
blocked storage, damaged saves, extreme desert numbers, and the longest header at 1366 and 390 wide.

### Bugs

**1. A double click on a button of "Call the one shower?" also buries a seed.** All of these are in
desert 1, in a window of 1366 by 800, with a mouse on the middle of the button. The first two happen
alike with 60, 130 and 250 ms between the clicks.

- Against the Tortoise, you first: poppy D3, ironwood C2, poppy D7, ironwood C7, poppy F4, ironwood F5.
  Press Call the shower, and double-click Not yet.
  - Right: the dialog closes and nothing changes. The player said no, and never chose a plot.
  - Seen: a poppy of yours is buried at D8, which was under the button, and your turn is gone.
- Two people, Marigold first: ironwood E4, lily E3, poppy A3, poppy D8, lily A1, lily A6. Press Call the
  shower, and double-click Let it rain.
  - Right: "Violet’s last two seeds". SPEC.md grants the rival two last moves.
  - Seen: "Violet’s last seed". Marigold's click has buried a poppy of Violet's at D9.
- Against the Tortoise, which starts: ironwood E4, ironwood D7, poppy C6, poppy E2, lily E7, lily F4,
  ironwood B3, poppy C2, poppy F6, ironwood C4, lily D6, lily D4, poppy A5, ironwood F2, lily E3. Press
  Call the shower, and double-click Not yet.
  - Right: it's still your turn, with one seed to go.
  - Seen: a poppy at D8 bursts the cloud. Take back is disabled, so this one can't be undone. In a
    match's second game, the result goes into the record.

**2. A record that can't be read can start again without a word.** Finish a match against the
Tortoise, and stay on its last screen. Cut the end off the browser's saved `record`, which in my run
had three wins against the Tortoise and one against the Coyote. Reload, and open New game.

- Right: "Your record couldn’t be read, so it starts again." README.md says "it starts again, and New
  game says so".
- Seen: New game shows 1 won against the Tortoise and 0 against the Coyote, and nothing on the page
  says why. It's also silent if the record is damaged during a match that's then finished before New
  game is opened. With a single game on the screen, the notice does show.

### For the owner to decide

- **A tab of an earlier release gives back a take-back,** as README.md warns. Between friends, Violet
  took back a seed, buried another in a tab of e4f3c3c, and took that back too. The ticket rules that
  out "whatever is open in another tab". An old tab that was only left open did no harm in one try.
- **A release from before matches turns a match into a single game,** which README.md doesn't mention.
  One seed buried in 46890a9, during a second game, dropped the first game and the match's number from
  the save. So that match is never recorded.
- **A take-back that isn't saved isn't spent.** With storage full, the page says that it couldn't save.
  After a reload the seed is buried again, and Take back is enabled. A killed browser lost its latest
  saves too, as README.md warns.
- **A slip on the game's last seed can't be taken back,** nor one that the opponent answers with the
  last seed. README.md says so, but the ticket makes no such exception.
- **Between friends, a double click on Take back spends both take-backs,** and removes both seeds. The
  ticket wants a second press to do that, but holding U is guarded against just this.
- **A game in which an opponent called before the bonus is set aside,** as README.md warns. The page
  says so.

I couldn't make racing tabs lose a take-back, in 30 tries timed around the opponent's save.

## 2027-01-08, at 116863a

A second look at the same code, where the review above didn't go. I played 59 matches on the built page
in Chromium, each in a fresh desert, against each opponent and a friend: 25 by mouse, 18 with the
board's keys and 16 by emulated touch. A separate model agreed with the tiles and gains for every held
seed, the scales' worst cases, the verdicts, each day's scores and table, and the record.

A native build made the same 540 opponent's moves as the browser. README.md's figures for today's 360
duels are right. I didn't recheck its count from before the bonus, or the Tortoise's slowest times.

I also tried a worker's script that's missing, cut short or stalled, storage that's filled and then
freed, a record of 20,000 matches, pausing and replaying the bloom, Caps Lock, forced colors, and
windows from 320 to 2560 pixels wide. The two bugs above are still open.

### Bugs

The positions are in desert 1.

**1. Enter, held a little long on "Call the one shower?", also buries a seed.** Here it's held for half
a second, so that it repeats once. A short press does no harm, and nor does holding Space. The harm is
that of the double click above, with no mouse.

- Against the Tortoise, you first: poppy D3, ironwood C2, poppy D7, ironwood C7, poppy F4, ironwood F5.
  With the focus on the board, press an arrow key, which tries D5. Press C, and hold Enter on Not yet.
  - Right: the dialog closes and nothing changes. The one press was the answer to the dialog.
  - Seen: a poppy of yours is buried at D5, and your turn is gone.
- The same seeds between two people, Marigold first. Do the same, but Tab to Let it rain.
  - Right: "Violet’s last two seeds". SPEC.md grants the rival two last moves.
  - Seen: "Violet’s last seed". Marigold's press has buried a poppy of Violet's at D5.
- After the fifteen seeds in the review above, holding Enter on Not yet buries a poppy at D5 and bursts
  the cloud. Take back is disabled.

**2. A double click on New game's Start or Cancel also buries a seed, in a large window.** So the double
click above isn't confined to the call's dialog. It happens at 1920 by 1080 and 2560 by 1300, and not at
1366 by 800. In a match against the Tortoise, you first, after the six seeds of bug 1, open New game at
1920 by 1080 and double-click the middle of a button, with 130 ms between the clicks.

- Start. Right: a new match on bare ground, which can be left for nothing.
  - Seen: a poppy of yours is at F7, in a desert that you hadn't seen. Removing it spends your
    take-back, and New game still says that leaving counts as a loss.
- Cancel. Right: nothing changes.
  - Seen: a poppy of yours is buried at F6.

**3. On a touch screen, the forecast at 9 and 13 seeds is for a rain that a call wouldn't bring.** It
does so with no seed being tried, straight after the taps that buried the last one. Those are the last
turns on which a sprinkle and a soaking can be called. The scales and the call's dialog are right.

- Two people, Marigold first, at 390 by 800: ironwood E4, ironwood D7, poppy C6, poppy E2, lily E7,
  lily F4, ironwood B3, poppy C2, poppy F6, ironwood C4, lily D6, lily D4. Tap A5 twice to bury a poppy.
  - Right: Violet sees Soaking 82 : 81, and Downpour 107 : 94 "if nobody calls". README.md counts a seed
    toward the cloud only while it's held over the board, and she hasn't touched the screen.
  - Seen: the board has a downpour's drops, and its tile says "called or not", though her call brings a
    soaking. The Soaking tile says "only if called now", but is disabled and has no score. Tapping the
    sky puts it right, and nothing on the page says so.
- Against the Tortoise, which starts: ironwood C2, poppy D3, ironwood C7, poppy D7, ironwood F5,
  poppy F4, lily A1. Bury a lily at A3 by touch, and it buries a poppy at B4.
  - Right: Sprinkle 41 : 7, as after a reload. That's the rain of the sure win that the scales offer.
  - Seen: Sprinkle is disabled and has no score. The board and the chosen tile show Soaking 45 : 36.

### For the owner to decide

- **A stalled connection stops the opponent.** If the request for the worker's script is never
  answered, a first visit's first seed gets "Jackrabbit is thinking…", still there after two minutes,
  with no notice. If that request fails, the opponent moves at once.
- **A bloom that's paused on day 7 has no result.** The slider says "Day 7 of 7" and the score is final,
  but the winner and the button for the next game are missing, and End on the slider doesn't bring them.
- **With an unreadable save and full storage, the news sticks** at "Your saved game couldn’t be read",
  and doesn't tell the opponent's move.
