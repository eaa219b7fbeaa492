// What a query's search has to know about the way that it came to a stop.

import ./search { Place }

// Between one jump and the next, a path has all its unopened closings before all its unclosed
// openings. So from either end, a search may first climb out of sections and then descend into
// others, and only a jump lets it climb again. While it's `staying`, it hasn't descended, but its
// rule doesn't let it climb.
pub type Phase = climbing | staying | descending

pub type JumpCount = Int where it >= 0

// Jumps are only counted if the search has a limit.
pub data Context { phase: Phase, jump_count: JumpCount = 0 }

// A Place holds a context as one number, since another field there would make summarizing and every
// other query pay for it. The phase takes the number's two low bits.
const numbers_per_jump = 4

pub fn Context.place_at(self, stop: Size) -> Place {
  proved require @jump_count < 1 << 54  // That's what is left of a Size's 56 bits.
  claim result.stop == stop and context_of(result) == self

  Place { context: @jump_count * numbers_per_jump + Int(@phase), stop }
}

pub fn context_of(place: Place) -> Context {
  phase: Phase = match place.context % numbers_per_jump {
    0 => :climbing
    1 => :staying
    else => :descending
  }

  Context { phase, jump_count: place.context / numbers_per_jump }
}

// A place's number is below this if its context has counted no more than so many jumps.
pub spec fn context_bound(jump_count: Int) -> Int { (jump_count + 1) * numbers_per_jump }
