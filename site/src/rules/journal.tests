import random

fn sown_at_random(number: Int, count: Int) -> List<Move> {
  var rng = random.new(number), moves = List<Move>()
  var game = Game(desert(number), :marigold)
  for _ in 0..count {
    move = Move.plant(rng.choice(game.garden.choices(game.turn)) else panic("a seed is left"))
    game.play(move)
    moves.push(move)
  }

  moves
}

test "a game that's played backward, so that each seed changes hands, blooms alike" (number: u8) {
  setup = Setup { desert_number: number, opponent: none, first: :marigold }
  moves = sown_at_random(number, 16)
  forward = Journal { setup, moves }.game().garden
  backward = Journal { setup, moves: moves.reversed() }.game().garden
  expect forward != backward and bloom(forward) == bloom(backward)
}
