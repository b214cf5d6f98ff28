// Whose turn it is, what they may do, and when the shower comes.
import json { Json }
import ./bloom { Lead, Score, final_score }
import ./garden { Garden, Gardener, Planting, Rain, rain_for }

// Nobody may call the shower until this many seeds are buried.
pub const opening_seeds = 6

// If nobody calls, the cloud bursts by itself at this many.
pub const bursting_seeds = 16

// After a call, the rival buries this many.
const last_seeds = 2

pub type Move = plant(Planting) | call
pub Move is Json

pub type Refusal = has_rained | too_early | already_called | rock | taken | none_left

pub type Game {
  pub readonly garden: Garden,
  pub readonly turn: Gardener,
  pub readonly caller: Gardener? = none,
  pub readonly buried: Int = 0,
  // The shower falls as soon as this many seeds are buried.
  pub readonly rains_at: Int = bursting_seeds,
  // In a match's second game, this is how the first ended.
  pub readonly carried: Score = Score {},
}
  claim @carried.is_possible()
  claim every method { @carried == old @carried }
  claim @buried == @garden.seed_count() and @buried <= @rains_at <= bursting_seeds + 1
  claim if @caller is none { @rains_at == bursting_seeds }
  // Neither the plots nor a pouch can run out. A call at fifteen seeds takes a pouch's last two.
  claim @garden.bare_count() + @buried > bursting_seeds
  claim if @caller is none {
    @garden.buried_by(@turn) == @buried / 2
      and @garden.buried_by(@turn.rival()) == (@buried + 1) / 2
  } else {
    @garden.can_take(@turn, @rains_at - @buried)
  }

pub fn Game.new(garden: Garden, first: Gardener, carried: Score = Score {}) -> Game {
  require garden.seed_count() == 0 and garden.bare_count() > bursting_seeds
  proved require carried.is_possible()

  Game { garden, turn: first, carried }
}

pub fn Game.seeds_to_go(self) -> Int { @rains_at - @buried }

pub fn Game.has_rained(self) -> Bool { @seeds_to_go() == 0 }

// The rain that has been called, or else the one that a call would bring, now or after more seeds.
pub fn Game.soonest_rain(self, more_seeds: Int = 0) -> Rain {
  rain_for(min(@buried + more_seeds + last_seeds, @rains_at))
}

// This game's points alone.
pub fn Game.score(self) -> Score {
  // The caller alone gets 25 points, once, on top of flowers that depend only on the garden.
  claim every gardener: Gardener {
    result.of(gardener)
      == final_score(@garden).of(gardener) + if @caller == gardener { 25 } else { 0 }
  }

  final_score(@garden).with_bonus(@caller)
}

// Once it has rained, this settles who has won: the match in a second game, and otherwise the game.
pub fn Game.total(self) -> Score {
  claim every gardener: Gardener {
    result.of(gardener) == @carried.of(gardener) + @score().of(gardener)
  }

  @carried.plus(@score())
}

pub fn Game.carried_by(self, gardener: Gardener) -> Lead {
  claim result == @carried.of(gardener) - @carried.of(gardener.rival())

  @carried.lead_of(gardener)
}

pub fn Game.allows(self, move: Move) -> Bool { @refusal(move) is none }

pub fn Game.refusal(self, move: Move) -> Refusal? {
  if @has_rained() { return :has_rained }
  match move {
    :call if @caller is not none => :already_called
    :call if @buried < opening_seeds => :too_early
    :call => none
    :plant(planting) if @garden.allows(@turn, planting) => none
    :plant(planting) if @garden.beds[planting.plot].soil == :rock => :rock
    :plant(planting) if @garden.beds[planting.plot].plant is not none => :taken
    :plant(_) => :none_left
  }
}

// This is the only way that a game changes.
pub fn Game.play(edit self, move: Move) {
  claim succeeds == old @allows(move)
  claim if fails { identical(self, old self) }

  // There's no second shower, since nothing at all can be played after the first.
  claim if old @has_rained() { fails }

  // A call comes once, after the opening. It buries nothing, and leaves the rival two moves.
  claim if move is :call {
    succeeds == old (@caller is none and opening_seeds <= @buried < bursting_seeds)
  }

  claim if succeeds and move is :call {
    @garden == old @garden
      and @caller == some(old @turn)
      and @turn == (old @turn).rival()
      and @seeds_to_go() == 2
  }

  // It brings the rain that was forecast for it.
  claim if succeeds and move is :call { rain_for(@rains_at) == old @soonest_rain() }

  // Until it rains, any seed that's left in the pouch can go in any plot with no rock or seed.
  claim if move is :plant(Planting { seed, plot }) {
    bed = (old @garden).beds[plot]
    succeeds
      == (old (@buried < @rains_at)
        and bed.soil != :rock
        and bed.plant is none
        and (old @garden).left_in_pouch(old @turn, seed) > 0)
  }

  // Each seed brings the shower one nearer, and the turn passes unless it has been called.
  claim if succeeds and move is :plant(planting) {
    @garden == (old @garden).after(old @turn, planting)
      and @seeds_to_go() == old @seeds_to_go() - 1
      and @caller == old @caller
      and (@turn == old @turn) == (@caller is not none)
  }

  // Nobody's seed is ever dug up or replaced.
  claim every plot, bed in old @garden.beds { bed.plant is none or @garden.beds[plot] == bed }

  if @refusal(move) is some(refusal) { fail refusal }
  match move {
    :call => {
      @caller = @turn
      @rains_at = @buried + 2
      @turn = @turn.rival()
    }
    :plant(planting) => {
      @garden = @garden.after(@turn, planting)
      @buried += 1
      if @caller is none { @turn = @turn.rival() }
    }
  }
}

// A game can't stall. With each seed bringing the shower one nearer, it always comes.
pub proof fn has_a_seed_until_it_rains(game: Game) {
  claim game.has_rained() or any planting: Planting { game.allows(:plant(planting)) }

  if not game.has_rained() {
    prove game.allows(:plant(game.garden.some_choice(game.turn)))
  }
}
