// A shortest-first search (Dijkstra's) whose caller supplies the links. It visits each place once,
// and remembers how it got there.

// A number of edges. Nested sections can make a path exponentially long, so `too_long` stands for
// that length and all greater ones.
pub type Length = Int where it >= 0

pub const too_long: Length = Int.max_value()

// The Length that stands for a number of edges.
pub spec fn capped(count: Int) -> Int { min(count, too_long) }

pub fn total_length(a: Length, b: Length) -> Length {
  claim result == capped(a + b)

  a.checked_add(b) else too_long
}

// A search can visit a stop once in each context. What a context means is up to the caller.
pub data Place { context: Size, stop: Size }

// The earlier visit that a visit came from, and the link between the two.
pub data Step { visit: Size, link: Size }

// `last` is none where the search began.
pub data Visit { place: Place, length: Length, last: Step? }

type Mark = queued(Length) | visited

pub type Search {
  pub readonly visits: List<Visit> = [],
  // Each way to reach a place that the caller has proposed.
  pub readonly offers: ProofOnly<List<Visit>> = proof_only([]),
  marks: Map<Place, Mark> = Map(),
  queue: Heap<Visit> = Heap(),
}
  // Nothing is visited that wasn't offered, and a visit comes after the one that it came from.
  claim every at, visit in @visits { @offers.has(visit) and comes_before(visit, at) }
  claim every visit in @queue.items() { @offers.has(visit) and comes_before(visit, @visits.size) }
  // No offer is forgotten, unless there's one that's as good.
  claim every offer in @offers {
    has_place(@visits, offer.place, offer.length)
      or has_place(@queue.items(), offer.place, offer.length)
  }
  claim every place, mark in @marks {
    match mark {
      :queued(length) => has_place(@queue.items(), place, length)
      :visited => has_place(@visits, place, radius(@visits))
    }
  }
  claim every visit in @queue.items() { @marks.has(visit.place) }
  // No place is visited twice.
  claim @visits.all_distinct(visit => visit.place)
  claim every visit in @visits { @marks.get(visit.place) is some(:visited) }
  // Places are visited nearest first.
  claim is_nearest_first(@visits)
  claim is_heap(@queue.items(), is_shorter)
  claim every visit in @queue.items() { visit.length >= radius(@visits) }

pub fn Search.new() -> Search {
  claim result.visits.size == 0 and result.offers.size == 0

  Search {}
}

pub fn Search.begin_at(edit self, place: Place) {
  proved require @visits.size == 0
  claim @has_added(old self, Visit { place, length: 0, last: none })

  @offer(Visit { place, length: 0, last: none })
}

// Proposes to reach a place from an earlier visit, by a link of the given length. That mustn't be
// a shorter way than the latest visit's, since a visit is never reconsidered.
pub fn Search.follow(edit self, step: Step, link_length: Length, place: Place) {
  proved require step.visit < @visits.size
  proved require @visits[step.visit].length + link_length >= radius(@visits)
  claim @has_added(old self, Visit {
    place,
    length: total_length(@visits[step.visit].length, link_length),
    last: step,
  })

  length = total_length(@visits[step.visit].length, link_length)
  @offer(Visit { place, length, last: step })
}

fn Search.offer(edit self, visit: Visit) {
  proved require comes_before(visit, @visits.size) and visit.length >= radius(@visits)
  claim @has_added(old self, visit)

  @offers = proof_only(@offers + [visit])
  is_best = match @marks.get(visit.place) {
    none => true
    some(:queued(length)) => visit.length < length
    some(:visited) => false
  }

  if is_best {
    @marks[visit.place] = :queued(visit.length)
    @queue.push(visit, is_shorter)
  }
}

// Visits the nearest place that's waiting, and returns its position in `visits`.
pub fn Search.next(edit self) -> Size? {
  claim @offers == old @offers
  claim if result is some(at) { at == @visits.size - 1 and @visits[..at] == old @visits }
  claim if result is none { @visits == old @visits }
  claim every offer in @offers {
    has_place(@visits, offer.place, offer.length)
      or (result is not none and offer.length >= radius(@visits))
  }

  while @queue.pop(is_shorter) is some(visit) {
    invariant @visits == old @visits and @offers == old @offers
    invariant every done in @visits { @marks.get(done.place) is some(:visited) }
    decreases @queue.size

    // A place is queued again when a shorter way to it turns up.
    if @marks.put(visit.place, :visited) is some(:visited) { continue }

    // Without this step, the proof that no place is visited twice takes a long search.
    prove every done in @visits { done.place != visit.place }
    @visits.push(visit)
    return @visits.size - 1
  }

  none
}

fn is_shorter(a: Visit, b: Visit) -> Bool { a.length < b.length }

// The claims above are written in terms of these definitions.

// Whether one of the visits gets to the place, by a way that's no longer than `max_length`.
pub spec fn has_place(visits: [Visit], place: Place, max_length: Int) -> Bool {
  any visit in visits { visit.place == place and visit.length <= max_length }
}

pub spec fn is_nearest_first(visits: [Visit]) -> Bool {
  every later in 0..visits.size {
    every earlier in 0..later { visits[earlier].length <= visits[later].length }
  }
}

// How far the search has got.
pub spec fn radius(visits: [Visit]) -> Int {
  if visits.last() is some(latest) { latest.length } else { 0 }
}

// Whether the visit came from one of the first `count` visits, if it came from any.
pub spec fn comes_before(visit: Visit, count: Int) -> Bool {
  if visit.last is some(step) { step.visit < count } else { true }
}

// Whether the place has been offered, by a way that's no longer than `max_length`.
pub spec fn Search.has_seen(self, place: Place, max_length: Int) -> Bool {
  has_place(@offers, place, max_length)
}

pub spec fn Search.has_added(self, before: Search, offer: Visit) -> Bool {
  @visits == before.visits and @offers == before.offers + [offer]
}

// The search has been offered more, but has visited nothing more.
pub spec fn Search.has_grown(self, before: Search) -> Bool {
  @visits == before.visits and before.offers.is_prefix_of(@offers)
}

// This is why a search ends: it runs out of places.
pub proof fn Search.visits_are_bounded(self, context_count: Int, stop_count: Size) {
  require context_count >= 0
  require every visit in @visits {
    visit.place.context < context_count and visit.place.stop < stop_count
  }

  claim @visits.size <= context_count * stop_count

  pigeonhole_in_range(
    @visits,
    visit => visit.place.context * stop_count + visit.place.stop,
    0,
    context_count * stop_count,
  )
}
