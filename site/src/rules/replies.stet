// Tests a call before it's made, by blooming every pair of last seeds that the rival could bury.
import json { Json }
import ./bloom { Lead, final_score }
import ./garden { Garden, Gardener, Planting }

// `lead` is how far ahead the caller finishes after these two seeds, counting the bonus and any
// lead that was carried into the game.
pub data Reply { first: Planting, second: Planting, lead: Int }

// `upsets` counts the tested pairs after which the caller doesn't win.
pub data Verdict { tested: Int, upsets: Int, strongest: Reply }
pub Verdict is Json

pub spec fn can_reply(garden: Garden, caller: Gardener, first: Planting, second: Planting) -> Bool {
  rival = caller.rival()
  garden.allows(rival, first) and garden.after(rival, first).allows(rival, second)
}

pub fn lead_after(
  garden: Garden,
  caller: Gardener,
  carried: Lead,
  first: Planting,
  second: Planting,
) -> Int {
  answered = garden.after(caller.rival(), first).after(caller.rival(), second)
  carried + final_score(answered).with_bonus(caller).lead_of(caller)
}

// `carried` is the caller's lead from a match's first game, and is 0 in any game but a second.
pub fn test_call(garden: Garden, caller: Gardener, carried: Lead) -> Verdict {
  proved require garden.can_take(caller.rival(), 2)
  claim never panics
  claim terminates

  // No two moves, in either order, do better for the rival than the strongest reply.
  claim every first: Planting, second: Planting {
    if can_reply(garden, caller, first, second) {
      lead_after(garden, caller, carried, first, second) >= result.strongest.lead
    }
  }

  // That reply can really be played, and ends as it says.
  claim is_real(garden, caller, carried, result.strongest)
  claim (result.upsets == 0) == (result.strongest.lead > 0)

  // Each pair of allowed seeds counts once, and is an upset if the caller then doesn't win.
  claim result.tested == last_pairs(garden, caller).size
  claim result.upsets == last_pairs(garden, caller)
    .count(((first, second)) => lead_after(garden, caller, carried, first, second) <= 0)

  proof has_a_reply(garden, caller)
  replies = last_pairs(garden, caller).map(((first, second)) => {
    Reply { first, second, lead: lead_after(garden, caller, carried, first, second) }
  })

  strongest = replies.min_by(reply => reply.lead) else panic("a rival always has two seeds left")
  prove every first: Planting, second: Planting {
    if can_reply(garden, caller, first, second) {
      lead_after(garden, caller, carried, first, second) >= strongest.lead
    }
  } by {
    either_order(garden, caller, first, second)
  }

  Verdict { tested: replies.size, upsets: replies.count(reply => reply.lead <= 0), strongest }
}

// Two seeds bloom alike in either order, so each pair is listed once, with its lower plot first.
fn last_pairs(garden: Garden, caller: Gardener) -> List<(Planting, Planting)> {
  claim result.all_distinct(pair => pair)
  claim every first: Planting, second: Planting {
    result.has((first, second))
      == (can_reply(garden, caller, first, second) and first.plot < second.plot)
  }

  firsts = garden.choices(caller.rival())
  var pairs = List<(Planting, Planting)>()
  for done, next in firsts {
    invariant every first: Planting, second: Planting {
      pairs.has((first, second))
        == (firsts[..done].has(first)
          and garden.after(caller.rival(), first).allows(caller.rival(), second)
          and first.plot < second.plot)
    }

    pairs.append(pairs_starting(garden, caller.rival(), next))
  }

  pairs
}

fn pairs_starting(garden: Garden, rival: Gardener, first: Planting) -> List<(Planting, Planting)> {
  claim result.all_distinct(pair => pair)
  claim every one: Planting, second: Planting {
    result.has((one, second))
      == (one == first
        and garden.after(rival, first).allows(rival, second)
        and first.plot < second.plot)
  }

  garden.after(rival, first)
    .choices(rival)
    .filter(second => first.plot < second.plot)
    .map(second => (first, second))
}

pub spec fn is_real(garden: Garden, caller: Gardener, carried: Lead, reply: Reply) -> Bool {
  can_reply(garden, caller, reply.first, reply.second)
    and reply.lead == lead_after(garden, caller, carried, reply.first, reply.second)
}

proof fn either_order(garden: Garden, caller: Gardener, first: Planting, second: Planting) {
  spec rival = caller.rival()
  claim if can_reply(garden, caller, first, second) {
    first.plot != second.plot
      and can_reply(garden, caller, second, first)
      and garden.after(rival, first).after(rival, second)
        == garden.after(rival, second).after(rival, first)
  }
}

proof fn has_a_reply(garden: Garden, caller: Gardener) {
  spec rival = caller.rival()

  require garden.can_take(rival, 2)

  claim any first: Planting, second: Planting {
    can_reply(garden, caller, first, second) and first.plot < second.plot
  }

  first = garden.some_choice(rival)
  second = garden.after(rival, first).some_choice(rival)
  either_order(garden, caller, first, second)
}
