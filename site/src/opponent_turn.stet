// Makes the opponent's move whenever it's their turn.
import worker
import ./session

// The player gets this long to see their own seed land, and the opponent thinks meanwhile.
const shortest_pause = 700ms

task play_opponent {
  run while session.is_opponents_turn
  restart on session.saved_game

  seen = session.saved_game
  began = Clock.monotonic()
  next = await worker.run(() => seen.after_opponent())
  await sleep(max(shortest_pause - (Clock.monotonic() - began), 0s))

  // If a worker can't be loaded, it's better to hold up the page for a moment than never to move.
  session.save(next else seen.after_opponent())
}
