// Tests a call before it's made, by blooming every pair of last seeds that the rival could bury.
import json { Json }
import ./bloom { final_score }
import ./garden { Garden, Gardener, Planting }

// `lead` is how far ahead the caller finishes after these two seeds.
pub data Reply { first: Planting, second: Planting, lead: Int }

// `upsets` counts the tested pairs after which the caller doesn't win.
pub data Verdict { tested: Int, upsets: Int, strongest: Reply }
pub Verdict is Json

pub spec fn can_reply(garden: Garden, caller: Gardener, first: Planting, second: Planting) -> Bool {
  rival = caller.rival()
  garden.allows(rival, first) and garden.after(rival, first).allows(rival, second)
}

pub fn lead_after(garden: Garden, caller: Gardener, first: Planting, second: Planting) -> Int {
  final_score(garden.after(caller.rival(), first).after(caller.rival(), second)).lead_of(caller)
}

pub fn test_call(garden: Garden, caller: Gardener) -> Verdict {
  // No two moves, in either order, do better for the rival than the strongest reply.
  claim every first: Planting, second: Planting {
    if can_reply(garden, caller, first, second) {
      lead_after(garden, caller, first, second) >= result.strongest.lead
    }
  }

  claim is_real(garden, caller, result.strongest)
  claim (result.upsets == 0) == (result.strongest.lead > 0)

  replies = all_replies(garden, caller)
  strongest = replies.min_by(reply => reply.lead) else panic("a rival always has two seeds left")
  prove every first: Planting, second: Planting {
    if can_reply(garden, caller, first, second) {
      lead_after(garden, caller, first, second) >= strongest.lead
    }
  } by {
    either_order(garden, caller, first, second)
  }

  Verdict { tested: replies.size, upsets: replies.count(reply => reply.lead <= 0), strongest }
}

// Two seeds bloom alike in either order, so each pair is listed once, with its lower plot first.
fn all_replies(garden: Garden, caller: Gardener) -> List<Reply> {
  claim every reply in result { is_real(garden, caller, reply) }
  claim every first: Planting, second: Planting {
    if can_reply(garden, caller, first, second) and first.plot < second.plot {
      result.has(Reply { first, second, lead: lead_after(garden, caller, first, second) })
    }
  }

  garden.choices(caller.rival()).flat_map(first => replies_starting(garden, caller, first))
}

fn replies_starting(garden: Garden, caller: Gardener, first: Planting) -> List<Reply> {
  claim every second: Planting {
    if can_reply(garden, caller, first, second) and first.plot < second.plot {
      result.has(Reply { first, second, lead: lead_after(garden, caller, first, second) })
    }
  }

  garden.after(caller.rival(), first)
    .choices(caller.rival())
    .filter(second => first.plot < second.plot)
    .map(second => Reply { first, second, lead: lead_after(garden, caller, first, second) })
}

pub spec fn is_real(garden: Garden, caller: Gardener, reply: Reply) -> Bool {
  can_reply(garden, caller, reply.first, reply.second)
    and reply.lead == lead_after(garden, caller, reply.first, reply.second)
}

proof fn either_order(garden: Garden, caller: Gardener, first: Planting, second: Planting) {
  spec rival = caller.rival()
  claim if can_reply(garden, caller, first, second) {
    first.plot != second.plot
      and can_reply(garden, caller, second, first)
      and garden.after(rival, first).after(rival, second)
        == garden.after(rival, second).after(rival, first)
  }
}
