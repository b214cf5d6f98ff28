// The three kinds of seed to pick from.
import browser
import ./hand
import ./paint/brush { start_picture }
import ./paint/seeds { paint_slice, slice_height, slice_width }
import ./rules/garden { Plant, Seed }
import ./session

const pixels_per_unit = 3.0

pub table habit_of(seed: Seed) -> Str {
  :poppy    => "Shallow and quick. Drinks from its own plot on days 1 to 3, and steals from all six neighbors on days 2 and 3."
  :lily     => "Needs shade. Drinks from its own plot on days 5 to 7, but only beside an ironwood that woke. Anyone’s will do."
  :ironwood => "Deep and late. Wakes on day 4 if its plot has a drop left, then spreads two steps through damp, bare plots."
}

pub view Pouch() {
  <section class="pouch" aria-label="Seeds">
    for seed in Seed.all {
      <button
        class="plain tile"
        aria-pressed={hand.seed == seed}
        disabled={hand.left(seed) == 0}
        on.click={hand.pick(seed)}
      >
        <Slice key={session.player.name} plant={Plant { seed, owner: session.player }}/>
        <span><b>{seed.title}</b>" ×{hand.left(seed)}"</span>
        <small>"{seed.worth.with_noun("point", "points")} a drop"</small>
      </button>
    }
    <p class="habit">{habit_of(hand.seed)}</p>
  </section>
}

pub view Slice(plant: Plant) {
  <canvas
    class="slice"
    aria-hidden="true"
    width={slice_width * pixels_per_unit}
    height={slice_height * pixels_per_unit}
    on.mount={
      pen = element.get_context("2d") else return
      start_picture(pen, pixels_per_unit)
      paint_slice(pen, plant)
    }
  ></canvas>
}
