# Call the One Shower

A game for two gardeners, drawn on a canvas. Take turns burying seeds in a desert where it will rain
just once. For a week afterward, every drop that a plant drinks opens a flower, and the higher score
wins. Play the Jackrabbit, the Coyote, the Tortoise, or a friend at the same screen.

It's written in Stet, whose pages are experimental. It has only been tried in Chromium.

    stet run --watch    # serves the page
    stet prove
    stet test           # the page tests need Chromium

## Playing

Pick a seed (or press 1, 2 or 3), and click a bare plot. On a touch screen, tap once to try a plot
and again to bury. With the focus on the board, the arrow keys and Enter work too.

| Seed | Each has | Points a drop | What it does |
|-|-|-|-|
| Poppy, shallow | 4 | 1 | Drinks at home on days 1 to 3, and from every neighbor on days 2 and 3. |
| Ghost lily | 3 | 5 | Drinks at home on days 5 to 7, but only beside anyone's ironwood that woke. |
| Ironwood, deep | 3 | 2 | Wakes on day 4 if its plot has a drop, then spreads two steps through damp, bare plots. |

Once 6 seeds are buried, you may give up your move to **call the shower**. Your rival buries two last
seeds, and it rains. The page forecasts who would drink each drop, and its scales weigh planting on
(a guess) against calling (the exact worst case). The Forecasts switch hides both. The game is saved
in the browser after each move.

The brief leaves these open, and they were decided this way:

- A plot takes one seed. The layers are the depths at which the three kinds lie.
- The cloud swells with the number of seeds. Sand gets 1 drop at first, 2 from 12 seeds and 4 from 16.
  Loam gets one more, and the wash two. Light rain favors poppies, which is the reason to call early.
- If nobody calls, it rains at 16 seeds. Close games usually end that way.
- If a plot hasn't a drop for every plant that reaches it on a day, none of them drinks there.

## The rules it keeps

These are proved of the code in site/src/rules, for calls that return.

- **The shower happens once.** It can be called only once, and only after the opening. That buries
  nothing and leaves the rival exactly two moves. Every seed brings the rain one nearer, and no move
  is accepted after it. No seed is ever dug up. That there's always a seed to bury until it rains is
  only tested.
- **The same seeds in the same desert give the same bloom,** whatever their order and whoever called.
- **Plants never drink more whole drops from a plot than its soil holds.** How much each soil holds,
  which plant gets a drop and what it scores are only tested, against figures worked by hand. Who
  drinks what is also compared with a second, plain version of the rules.
- **Before it calls, an opponent tests both of your remaining moves.** No two allowed seeds, in either
  order, do better for you than the strongest reply that it found. The Tortoise never calls a shower
  that it could lose or tie. The counts of replies, when the other two gamble, and that any of them
  does call when it should are only tested.

Everything about the page itself is only tested: its input, its saving, the figures and colors that
it shows, and that neither a reload nor a replay shows the rain twice. The look of the flowers and
the scenery was checked by eye.

## The code

- site/src/rules has the game, the bloom and the opponents, with no vars or views.
- site/src/paint draws on the canvas, from plain values.
- site/src has the page's state and views. Start at app.stet and session.stet.

It uses Stet's look, icons, dialog, toasts, shortcuts and data table. It leaves out tooltips, which
attach to elements, since a plot is only paint on a canvas. The line under the board does that job.
