// A shortest-first search (Dijkstra's) whose caller supplies the links. It visits each place once,
// and remembers how it got there.

// A number of edges. Nested sections can make a path exponentially long, so `too_long` stands for
// that length and all greater ones.
pub type Length = Int where it >= 0

pub const too_long: Length = Int.max_value()

pub fn total_length(a: Length, b: Length) -> Length { a.checked_add(b) else too_long }

// A search can visit a stop once in each context. What a context means is up to the caller.
pub data Place { context: Size, stop: Size }

// The earlier visit that a visit came from, and the link between the two.
pub data Step { visit: Size, link: Size }

// `last` is none where the search began.
pub data Visit { place: Place, length: Length, last: Step? }

type Mark = queued(Length) | visited

pub type Search { pub readonly visits: List<Visit>, marks: Map<Place, Mark>, queue: Heap<Visit> }

pub fn Search.new() -> Search { Search { visits: [], marks: Map(), queue: Heap() } }

pub fn Search.begin_at(edit self, place: Place) { @offer(Visit { place, length: 0, last: none }) }

// Proposes to reach a place from an earlier visit, by a link of the given length.
pub fn Search.follow(edit self, step: Step, link_length: Length, place: Place) {
  length = total_length(@visits[step.visit].length, link_length)
  @offer(Visit { place, length, last: step })
}

fn Search.offer(edit self, visit: Visit) {
  is_best = match @marks.get(visit.place) {
    none => true
    some(:queued(length)) => visit.length < length
    some(:visited) => false
  }

  if is_best {
    @marks[visit.place] = :queued(visit.length)
    @queue.push(visit, is_shorter)
  }
}

// Visits the nearest place that's waiting, and returns its position in `visits`.
pub fn Search.next(edit self) -> Size? {
  while @queue.pop(is_shorter) is some(visit) {
    // A place is queued again when a shorter way to it turns up.
    if @marks.put(visit.place, :visited) is some(:visited) { continue }
    @visits.push(visit)
    return @visits.size - 1
  }

  none
}

fn is_shorter(a: Visit, b: Visit) -> Bool { a.length < b.length }
