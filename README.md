# Call the One Shower

A game for two gardeners, drawn on a canvas. Take turns burying seeds in a desert where it will rain
just once. For a week afterward, every drop that a plant drinks opens a flower. Flowers score, and so
does calling the rain. The higher score wins. Play one game or a match of two, against the Jackrabbit,
the Coyote, the Tortoise, or a friend at the same screen.

It's written in Stet, whose pages are experimental. It has only been tried in Chromium.

    stet run --watch    # serves the page
    stet prove
    stet test           # the page tests need Chromium

## Playing

Pick a seed (or press 1, 2 or 3), and click a bare plot. On a touch screen, tap once to try a plot
and again to bury. With the focus on the board, the arrow keys and Enter work too.

**One gesture on a button does its job once, and never buries a seed.** A click or a tap that comes
within half a second and 30 pixels of one on a button is part of the same gesture. It does nothing,
whatever is under it by then, and nor does a third that follows it as closely. A click outside a dialog
counts as one on a button. Holding Enter, Space or Escape counts as one press.

| Seed | Each has | Points a drop | What it does |
|-|-|-|-|
| Poppy, shallow | 4 | 1 | Drinks at home on days 1 to 3, and from every neighbor on days 2 and 3. |
| Ghost lily | 3 | 5 | Drinks at home on days 5 to 7, but only beside anyone's ironwood that woke. |
| Ironwood, deep | 3 | 2 | Wakes on day 4 if its plot has a drop, then spreads two steps through damp, bare plots. |

Once 6 seeds are buried, you may give up your move to **call the shower**, which scores you **25
points**. Your rival buries two last seeds, and it rains. If nobody calls, the cloud bursts at 16
seeds, and nobody gets the bonus.

The page forecasts who would drink each drop. Its tiles show flowers alone until someone calls, and
include the bonus from then on. Its scales weigh planting on (a guess) against calling (the exact
worst case, with the bonus). They say when a call is a sure win, and otherwise how many replies would
win or tie. The Forecasts switch hides both.

The bloom can be paused and replayed. A pause on day 7 shows the ending, as if it had played out.

A seed that's held over the board counts toward the cloud, so it's never forecast in a rain that it
would rule out. By touch, it counts only while it's being tried in a plot where it could be buried.
Otherwise the tiles and drops are those of the seeds already buried.

- A plot takes one seed, since seeds go in bare plots. The layers are the depths of the three kinds.
- The cloud swells with the number of seeds. Sand gets 1 drop at first, 2 from 12 seeds and 4 from 16.
  Loam gets one more, and the wash two. Light rain favors poppies.
- If a plot hasn't a drop for every plant that reaches it on a day, none of them drinks there.
- Whoever plants second has an edge, so Play again swaps who starts, and a match has each start once.

### Taking back a seed

**Take back** (or U) returns the newest seed that a person buried to their pouch, and it's their turn
again. The opponent's answer goes too, whether it's a seed or a call, and one that it's still thinking
about never lands. The seed isn't left held over the board.

- Each gardener gets one take-back a game, and a fresh one in a match's second game. Between friends
  the seed's owner spends theirs, so the newest seed stays if they already have.
- A person's call stands, and so does every seed before it.
- The shower happens just once, so nothing can be taken back once the game's last seed is buried,
  whoever buried it.
- Where a seed can't be taken back, the button is disabled and the key does nothing. Holding the key
  down counts as one press.
- A tab that's behind changes nothing by Take back, and shows the newer game.

### Matches

New game offers one game or a match. A match is two games in the same desert. For the second the
ground is bare, the pouches are full, the colors stay, and the other gardener plants first. The higher
total of both scores, bonuses included, wins the match, and equal totals tie. The page then offers a
new match, begun by the gardener who didn't begin this one.

The first game is played and judged like a single game. **The second is played for the match.** The
lead from the first counts in both pans of the scales, in all that an opponent judges, and in "You
could have won by". So the Tortoise may call a second game that it loses, if it's sure of the match.
The forecast tiles, the scoreboard and the points for each seed show the one game alone.

**The record** has the matches that you've won, lost and tied against each opponent. It's shown in New
game and at a match's end. Single games and a friend's matches aren't recorded.

- A match is recorded when its last seed is buried, whether or not anyone watches the bloom.
- Leaving an unfinished match by New game is a loss once you've buried a seed in it, also between its
  games, and even if you took that seed back. The dialog says so first.
- A match changes the record once at most, whatever is reloaded, replayed or open in another tab.

### The opponents

All three call a sure win. An opponent always answers the same moves in the same desert in the same
way, on any machine, given the same carried lead. In a second game, winning here means the match.

| Opponent | Also calls if | Answers your call with |
|-|-|-|
| Jackrabbit | at most 1% of your pairs of last seeds would win or tie | two hasty seeds |
| Coyote | at most 2% would, and it guesses that planting on would lose | the best pair |
| Tortoise | never | the best pair |

The Tortoise looks out for your call. Of 13 likely seeds, ten good for the downpour and three for an
early rain, it passes over any that would leave you a sure win, unless they all would. In Chromium on
the test machine its move usually takes under a second. It's slowest when it has to test all 13, as it
does in a second game in which it's far behind. The slowest of 38 such positions took 2.0 seconds, and
an earlier timing of a made-up single game took 2.6. It wasn't timed on a phone.

An opponent thinks in a script that's fetched when it's first needed. A stalled connection can leave it
thinking, with no notice, for as long as that request goes unanswered.

**Of 360 single games between the opponents, 224 (62%) ended in a call, and the caller won 93 of those
(42%)** and tied 7. Before the bonus there were 97 calls, and the caller won 8. The games are `duel` in
site/src/rules/opponent.tests, for each of the nine pairings in deserts 0 to 39.

| Caller | Calls | Wins |
|-|-|-|
| Jackrabbit | 155 | 57 |
| Coyote | 66 | 33 |
| Tortoise | 3 | 3 |

Two Tortoises never called in their 40 games. In all, the second to plant won 212, and the first 135.

### Saved games

The game is saved in the browser after each move or take-back. A browser that's killed may lose the
last minute's. A game that was saved before there were take-backs opens with none spent. A release
from before them doesn't know of any, so if it's still open in a tab, or is rolled back to, its next
save of the game forgets those that were spent. In the same way, a release from before matches can
turn a match into a single game, which is then never recorded.

A match goes on after a reload at any point, and both of its games are checked as it's loaded. One that
can't be read is set aside and counts for nothing. The record is saved apart from it, and survives. A
game that was saved before there were matches opens as a single game.

If the record itself can't be read, it starts again. The page says so wherever the record is shown, in
New game and at a match's end, until the new record has a second match. That's saved with the record, so
it outlasts a reload, though an older release's save drops it. A tab that only finds out as it starts a
game says so at once. A record that's sound, or was never saved, brings no notice.

No old scoring is kept, so a game from before the bonus goes on, or is shown, with it. One whose
opponent's call no longer passes its test is set aside, and the page says so. That's any call that an
opponent made before the bonus, since the worst case that was saved with it is now 25 points short.

## The rules it keeps

These are proved of the code in site/src/rules. The proofs trust Stet's libraries, and that memory
doesn't run out. They don't cover the browser's storage. If a save is lost, or an older release writes
over it, a move or a result can go missing, and a spent take-back can come back. A save can be lost when
storage is full or damaged, the browser is killed, or two tabs save at the same instant.

- **The shower happens exactly once.** Until it rains there's always a seed to bury, and each one
  brings the rain one nearer. No move or take-back is accepted after it, and no move digs up a seed.
  A game has one call at most, once 6 seeds are buried. A call buries nothing, and leaves the rival
  exactly two moves. An opponent always comes up with an allowed move, and never crashes or hangs.
- **A take-back restores the game.** Whether or not the opponent has answered, the seeds, pouches, turn,
  cloud, call and carried lead are just as they were before that seed, and the opponent answers the
  same seed in the same way. That the forecasts and the scales then show as they did is only tested.
- **Nobody takes back more than one seed in a game.** Only a take-back removes a move. It stays spent
  for that game, and a match's second game begins with none spent.
- **A seed can be taken back** whenever it's the newest move that a person made, its owner still has
  their take-back, and it hasn't rained, and at no other time. So a person's call stands, with every
  move before it. That one friend's take-back doesn't use up the other's is only tested.
- **The same seeds in the same plots of a desert give the same bloom,** whatever their order, whoever
  buried each and whoever called. Each drop scores as in the table above, for the plant's owner.
- **A called game gives exactly 25 points, once, to the caller alone.** A cloud that bursts gives none.
  The bonus is added to the flowers' points, and never changes what a plant drinks.
- **A sure win wins.** Whoever calls, and whatever two seeds follow, the final score with its bonus is
  no worse for the caller than the worst case that the scales or an opponent worked out. In a second
  game that's the total of both games, so a sure win wins the match.
- **A match is two games in one desert, and each gardener starts once.** The second can begin only
  once the first has had its shower, on bare ground, and there's no third. The first is then kept as it
  ended. Its score is all that's carried, and the totals are the sums of the two scores. A game's own
  score and bloom depend only on its desert, its seeds and who called.
- **A match changes the record once at most.** Each match gets a number that isn't in the record yet.
  The first result under that number adds one to the right count, and is never changed or dropped.
- **The result is the true one.** A finished match against an opponent is won, lost or tied by its
  totals, even when it's left. Leaving an unfinished one is a loss if you've buried a seed in it, even
  one that you took back, and otherwise counts for nothing. Single games and a friend's matches have no
  result. That the page records these is only tested.
- **Plants never drink more whole drops from a plot than its soil holds.** The number of seeds decides
  the rain, which leaves just the drops given above. Whenever a plot's water is shared out, all who
  reach for it drink if it has a drop for each, and otherwise none.
- **A plant drinks only on the days and from the plots in the table above.** So a lily flowers only
  beside an ironwood that woke.
- **Before it calls, an opponent tests both of your remaining moves.** No two allowed seeds, in either
  order, do better for you than the strongest reply that it found. That reply can really be played,
  and ends as it says. Its counts of your pairs, and of those that would win or tie, are exact.
- **Each opponent calls just when it should.** All three call a sure win. The Jackrabbit also calls if
  at most 1% of your pairs would win or tie, and the Coyote at 2% if it guesses that planting on
  would lose. The Tortoise wins every game that it calls, or the match if it calls a second game.
- **The Tortoise's seed leaves you a sure win only if all of its likely seeds would.** Which seeds are
  likely is only tested.
- **An opponent's call stays with its test.** The test's findings, called its verdict, are kept with
  every call that an opponent makes, and with no other. They're true, and within the risk that this
  opponent takes. A person can't call or plant on the opponent's turn.

These are claimed in site/src/app.stet, of every handler and task. They trust Stet's experimental
model of a page.

- Nothing is saved except by a move, a take-back, a new game, a match's second game or its result, or
  the Forecasts switch. Only the New game dialog and the final score's view can start a game, and only
  the latter a second game. Nothing but starting a new game can forfeit a match.
- Only the Take back button and the keyboard's shortcuts can take back a seed.
- A person's call is made only after they've said yes in a dialog.
- Nothing asks the browser for a random number, except to start a game.

These are checked at run time.

- **When a saved game is loaded,** its moves are replayed and an opponent's call is tested again, which
  takes about a tenth of a second. It's set aside if it breaks a rule, or its verdict is missing,
  untrue or too risky. The page then says so. Loading needn't check, and doesn't, that the opponent
  would have chosen those seeds, or that a Coyote that gambled was behind. In a match, both games are
  checked so, the second with the lead that the first really gave. A game in which a gardener has two
  take-backs is set aside too.
- **When a move is saved,** it's dropped unless it adds one allowed move to the newest saved game.
  It's proved that this check loses no move or spent take-back, and leaves a finished game alone.
  Browsers don't lock this storage, so if two tabs save within a few milliseconds, one save can be
  lost, of a move, a take-back or the record. Each open tab plays the opponent's turn, but they all
  make the same move.
- **When a seed is taken back,** nothing changes unless the newest saved game is the one on the screen,
  down to its take-backs. That's proved of the check.
- **When a game is started,** it's refused if the newest saved game is under way and isn't the one on
  the screen, which is then shown instead. A match is under way from its first seed, even if that was
  taken back, to its last. A second game is refused unless the newest saved game is the finished first
  one on the screen. It's proved that these checks refuse just then.

These are only tested.

- That a plant reaches just once a day for every plot that it may, that a day's water is shared out
  all at once, and that the bloom has all seven days' drops. That's compared with figures worked by
  hand, and with a second, plain version of the rules.
- Which plots are neighbors, how many seeds a pouch has, and the 6 and 16 seeds at which calling opens
  and the cloud bursts. The claims take those from the code.
- That session.stet makes the checks above on a move, a take-back and a new game, numbers each match,
  and records it at its last seed or when it's left.
- That one gesture on a button does its job once and buries nothing, that a touch screen offers the rain
  that a call would bring, that a bloom paused on day 7 has ended, and that the page says when the
  record has started again. Touch was only tried in Chromium's emulation of it.
- How well the opponents plant, and their guess at how planting on would end, with any carried lead.
- That the Coyote and the Tortoise answer your call with the best pair, as the scales say they will.
- The rest of the page: its input, that the opponent is asked to move, the figures and colors that it
  shows (the bonus, a match's totals and the record among them), and that neither a reload nor a replay
  shows the rain twice. The look of the flowers and the scenery was checked by eye.

## The code

- site/src/rules has the game, the bloom, the opponents and the record, with no vars or views.
- site/src/paint draws on the canvas, from plain values.
- site/src has the page's state and views. Start at app.stet and session.stet. gestures.stet drops the
  rest of a double click for every button, and Stet itself keeps a held Enter from clicking one again.

A saved verdict is checked by today's rules. So a change to the bloom or the scoring can set aside
saved games in which an opponent has called, and `stet check` stops to ask about that. A match keeps
its first game's moves and not its score, so such a change would also change the lead that's carried.

It uses Stet's look, icons, dialog, toasts, shortcuts and data table. It leaves out tooltips, which
attach to elements, since a plot is only paint on a canvas. The line under the board does that job.
It also leaves out tabs. New game's choice of one game or a match has no panels, so it's the look's
segmented buttons. And it leaves out extra/gestures, which finds a double tap on one element once the
second tap is over. Here the second has to be known as it begins, on whatever is under it.
