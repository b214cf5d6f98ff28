# Call the One Shower

This is a game for two gardeners, played on a web page. You take turns burying seeds in a desert
where it will rain just once. For a week afterward, every drop that a plant drinks opens a flower.
Flowers score, and so does calling the rain. The higher score wins. You can play one game or a match
of two, against the Jackrabbit, the Coyote, the Tortoise, or a friend at the same screen.

## The game

On your turn you bury one seed in a bare plot, which is one with no rock or seed. The three kinds of
seed lie at different depths, and drink on different days.

| Seed | Each gardener has | Points a drop | What it does |
|-|-|-|-|
| Poppy | 4 | 1 | It lies shallow. It drinks from its own plot on days 1 to 3, and from every neighbor on days 2 and 3. |
| Ghost lily | 3 | 5 | It drinks from its own plot on days 5 to 7, but only beside anyone's ironwood that woke. |
| Ironwood | 3 | 2 | It lies deep. It wakes on day 4 if its plot has a drop, and then spreads two steps through damp, bare plots. |

The cloud swells as seeds are buried. Its rain leaves 1 drop in each plot of sand at first, 2 from
12 seeds, and 4 from 16. Loam gets one more, and the wash two more. Light rain favors poppies. If a
plot hasn't a drop for every plant that reaches it on a day, none of them drinks there.

Once 6 seeds are buried, you may give up your move to **call the shower**, which scores you a bonus
of **25 points**. Your rival buries two last seeds, and it rains. If nobody calls, the cloud bursts
at 16 seeds, and nobody gets the bonus.

## Running and playing it

The page is written in Stet, whose pages are experimental. It has only been tried in Chromium.

### A first game

Run this in the project's folder, and open the address that it prints, http://127.0.0.1:8080.

    stet run

A first visit is always desert 1 against the Jackrabbit, with a poppy in your hand. If you've played
before, use a private window.

1. Click the plot D3. The Jackrabbit buries an ironwood at E4.
2. Click E3. The Jackrabbit buries an ironwood at E6.
3. Click D6. The Jackrabbit buries an ironwood at D8, and the scales say "Call: lose by 3".
4. Risk it anyway. Click **Call the shower**, and then **Let it rain**.
5. The Jackrabbit buries its two last seeds, and the week plays out. You score 25 for your poppies
   and 25 for the call, and the page says "Jackrabbit wins by 3", at 50 to 53.

Whoever plants second has an edge, so Play again swaps who starts.

### The controls and the forecasts

Pick a seed, or press 1, 2 or 3, and then click a plot. On a touch screen, tap once to try a plot
and again to bury. With the focus on the board, the arrow keys and Enter work too. The bloom can be
paused and replayed, and a pause on day 7 shows the ending.

The page forecasts who would drink each drop. Its tiles give the score in each rain that could still
fall, and include the bonus only once someone has called. Its scales weigh planting on, which is a
guess, against the exact worst case of calling, with the bonus. They say when a call is a sure win,
and otherwise how many replies would win or tie. The Forecasts switch hides who would drink, the
tiles' scores and the scales.

A seed that's held over the board counts toward the cloud, so it's never forecast in a rain that it
would rule out. By touch, it counts only while it's being tried in a plot where it could be buried.

One gesture on a button does its job once, and never buries a seed. A click or a tap does nothing if
it comes within half a second and 30 pixels of one on a button, whatever is under it by then. Nor
does a third that follows as closely. A click outside a dialog counts as one on a button. Holding
Enter, Space, Escape or U counts as one press.

### Taking back a seed

**Take back**, or the key U, returns the newest seed that a person buried to their pouch, and it's
their turn again. The seed isn't left held over the board. The opponent's answer goes too, whether
it's a seed or a call, and one that it's still thinking about never lands.

- Each gardener gets one take-back a game, and a fresh one in a match's second game. Between friends
  the seed's owner spends theirs, so the newest seed stays if they already have.
- A person's call stands, and so does every seed before it.
- Nothing can be taken back once the game's last seed is buried, whoever buried it.

When no seed can be taken back, the button is disabled and the key does nothing.

### Matches and the record

New game offers a match, which is two games in the same desert. For the second, the ground is bare,
the pouches are full, the colors stay, and the other gardener plants first. The higher total of both
scores wins, bonuses included, and equal totals tie. The page then offers a new match, begun by the
gardener who didn't begin this one.

The first game is played and judged like a single game, but the second is played for the match. The
lead from the first counts in both pans of the scales, in all that an opponent judges, and in "You
could have won by". So in a second game, a sure win and every risk below are those of the match. The
forecast tiles, the scoreboard and the points for each seed show the one game alone.

The record has the matches that you've won, lost and tied against each opponent. It's shown in New
game and at a match's end. Single games and a friend's matches aren't recorded.

- A match is recorded when its last seed is buried, whether or not anyone watches the bloom. It
  keeps that result when it's left.
- Leaving an unfinished match by New game is a loss once you've buried a seed in it, even between
  its games, and even if you took that seed back. The dialog says so first. Until then it counts for
  nothing.
- A match changes the record once at most, whatever is reloaded, replayed or open in another tab.

### The opponents

All three call a sure win, so the Tortoise may call a second game that it loses. On any machine, an
opponent gives the same answer to the same moves, in the same desert and with the same carried lead.

| Opponent | It also calls if | It answers your call with |
|-|-|-|
| Jackrabbit | at most 1% of your pairs of last seeds would win or tie | two hasty seeds |
| Coyote | at most 2% would, and it guesses that planting on would lose | the best pair |
| Tortoise | never | the best pair |

The Tortoise looks out for your call. It has 13 likely seeds, ten for the downpour and three for an
early rain, and passes over any that would leave you a sure win, unless they all would. Its move
usually takes under a second. It's slowest when it has to test all 13, as in a second game in which
it's far behind. That has taken up to 2 seconds on the test machine. It wasn't timed on a phone.

An opponent thinks in a script that's fetched when it's first needed. If that request fails, the
page works out the move itself. If it stalls, the opponent goes on thinking, with no notice, until
it's answered.

Of 360 single games between the opponents, 224 ended in a call, and the caller won 93 of those and
tied seven. The Jackrabbit won 57 of its 155 calls, the Coyote 33 of 66, and the Tortoise all 3,
though two Tortoises never called. The second to plant won 212 games, and the first 135. These are
`duel` in site/src/rules/opponent.tests, for each of the nine pairings in deserts 0 to 39.

### Saving, and several tabs

The game is saved in the browser after each move or take-back, so a game or a match goes on after a
reload at any point. One that can't be read is set aside and counts for nothing, and the page says
so. If storage is full as well, that news stays up in place of each move's.

The record is saved apart from the game, and survives that. If the record itself can't be read, it
starts again. The page then says so wherever the record is shown, even after a reload, until the new
record has a second match. A tab that only finds out as it starts a game says so at once. A record
that's sound, or was never saved, brings no notice.

Each open tab plays the opponent's turn, and they all make the same move. A tab that's behind shows
the newer game, and changes nothing in these cases.

- A move is dropped unless it adds one allowed move to the newest saved game.
- Take back is refused unless the newest saved game is the one on the screen, down to its
  take-backs.
- A new game is refused if the newest saved game is under way and isn't the one on the screen. A
  match is under way from its first seed, even if that was taken back, to its last.
- A second game is refused unless the newest saved game is the finished first one on the screen.

A save can be lost if storage is damaged, if it's full (which the page says), or if two tabs save
within a few milliseconds. A browser that's killed may lose the last minute's saves. A move or a
result can then go missing, and a spent take-back can come back.

## What's proved, and what's only tested

`stet prove` checks the proofs. `stet test` runs the tests, and needs Chromium.

### Proved

These hold of the code in site/src/rules. The proofs trust Stet's libraries, and that memory doesn't
run out. They don't cover the browser's storage.

- **The shower happens exactly once.** Until it rains there's always a seed to bury, and each one
  brings the rain one nearer. No move or take-back is accepted after it, and no move digs up a seed.
  A game has one call at most, and none before calling opens. A call buries nothing, and leaves the
  rival exactly two moves.
- **The same seeds in the same plots of a desert give the same bloom,** whatever their order,
  whoever buried each and whoever called.
- **Plants never drink more whole drops from a plot than its soil holds.** The rain leaves just the
  drops given above. When a plot's water is shared out, it serves all or none by the rule above. A
  plant drinks only on the days and from the plots in the table of seeds.
- **The score is right.** Each drop scores for its plant's owner as in that table. The caller alone
  gets the bonus, once, and it never changes what a plant drinks.
- **A sure win wins.** Whoever calls, and whatever two seeds follow, the result is no worse for the
  caller than the worst case that the scales or an opponent worked out. In a second game, that's the
  match's result.
- **Before it calls, an opponent tests both of your remaining moves.** No two allowed seeds, in
  either order, do better for you than the strongest reply that it found. That reply can really be
  played, and ends as it says. Its counts of your pairs, and of those that would win or tie, are
  exact. These findings, called its verdict, are kept with every call that an opponent makes, and
  with no other.
- **Each opponent calls just when the rules above say,** so the Tortoise wins every game that it
  calls, or the match if that's a second game. Its seed leaves you a sure win only if all of its
  likely seeds would. An opponent always comes up with an allowed move, and never crashes or hangs.
  A person can't move on its turn.
- **A seed can be taken back just when the rules above say,** and nothing else removes a move. A
  spent take-back stays spent for that game. A take-back restores the seeds, pouches, turn, cloud,
  call and carried lead, whether or not the opponent has answered, and the same seed then gets the
  same answer.
- **A match has two games, set up as above.** The second can begin only once the first has had its
  shower, and there's no third. The first is kept as it ended, its score is all that's carried, and
  the totals are the sums of the two scores. A game's own score depends only on its desert, its
  seeds and who called.
- **A match's result is the one that the rules above give, and it counts once.** Each match gets a
  number that isn't in the record yet. The first result under that number adds one to the right
  count, and is never changed or dropped.
- **The four checks on a tab that's behind refuse just when they should.** The one on a move loses
  no move or spent take-back, and leaves a finished game alone.

These are claimed in site/src/app.stet, of every handler and task. They trust Stet's experimental
model of a page.

- Nothing is saved except by a move, a take-back, a new game, a match's second game or its result,
  or the Forecasts switch.
- Only the New game dialog and the final score's view can start a game, and only the latter a second
  game. Nothing but starting a game can forfeit a match, or ask the browser for a random number.
- Only the Take back button and the keyboard's shortcuts can take back a seed.
- A person's call is made only after they've said yes in a dialog.

### Checked each time that a game is loaded

Its moves are replayed and an opponent's call is tested again, which takes about a tenth of a
second. The game is set aside if it breaks a rule, if a gardener has two take-backs, or if its
verdict is missing, untrue or too risky. Both games of a match are checked, the second with the lead
that the first really gave. Loading doesn't check that the opponent would have chosen those seeds,
or that a Coyote that gambled was behind.

### Only tested

The tests check these, and no proof does.

- A plant reaches just once a day for every plot that it may, a day's water is shared out all at
  once, and the bloom has all seven days' drops. The tests compare this with figures worked by hand,
  and with a second, plain version of the rules.
- The claims take some things from the code: which plots are neighbors, how many seeds a pouch has,
  and the 6 and 16 seeds at which calling opens and the cloud bursts.
- One friend's take-back doesn't use up the other's, and after a take-back the forecasts and the
  scales show as they did.
- The page makes the four checks, numbers each match, records it at its last seed or when it's left,
  and says when the record has started again.
- How well the opponents plant is only tested, and so is their guess at how planting on would end,
  with any carried lead. So are the Tortoise's choice of likely seeds, and the best pair with which
  it and the Coyote answer your call.
- The rest of the page is only tested too. That means its input and gestures, the rains that it
  offers, its asking the opponent to move, the figures and colors that it shows, the pause on day 7,
  and that neither a reload nor a replay shows the rain twice. Touch was only tried in Chromium's
  emulation of it, and the look of the flowers and the scenery was checked by eye.

## The code

- site/src/rules has the game, the bloom, the opponents and the results, with no vars or views. The
  proofs about whole games are in theorems.stet.
- site/src/paint draws on the canvas, from plain values.
- site/src has the page's state and views. Start at app.stet. The game is kept in session.stet, the
  record in record_book.stet, and the words that views share in words.stet. gestures.stet says how a
  double click and a held key are stopped.
- The tests share the positions in site/src/rules/positions.tests, and the steps in
  site/src/steps.tests.

The page uses Stet's look, icons, dialog, toasts, shortcuts and data table. It leaves out tooltips,
which attach to elements, since a plot is only paint on a canvas. The line under the board does that
job. It leaves out tabs, since New game's choice of one game or a match has no panels. And it leaves
out extra/gestures, which finds a double tap on one element once the second tap is over. Here the
second has to be known as it begins, on whatever is under it.

## Old saves and old releases

No old scoring is kept, so a saved game is always replayed and checked by today's rules. A change to
the bloom or the scoring can therefore set aside saved games in which an opponent has called, and
change the lead that a match carries. `stet check` stops to ask about such a change.

- A game from before the bonus goes on, or is shown, with the bonus. If an opponent had called it,
  it's set aside, since the worst case that was saved with it is now 25 points short.
- A game from before matches opens as a single game.
- A game from before take-backs opens with none spent.

An old release may still be open in a tab, or be rolled back to. Its next save drops whatever it
doesn't know of.

- A release from before take-backs forgets those that were spent.
- A release from before matches can turn a match into a single game, which is then never recorded.
- A release from before the notice of an unreadable record drops that notice.
