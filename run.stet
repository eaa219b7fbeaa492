// Runs a query's search, a visit at a time.

part of query

pub fn Query.run(take self, network: Network) -> Found {
  proved require @can_search(network)
  claim result.answers(old self, network)

  // With a limit of 0, a search never jumps, so it has nothing to keep track of.
  if @jumps is :at_most(limit) and limit > 0 { return @run_with_limit(network, limit) }

  // Keep loops out of this function. An importer's release has to show that each kind of run ends,
  // and can then work on both proofs at once.
  @run_plainly(network)
}

fn Query.run_plainly(take self, network: Network) -> Found {
  proved require @can_search(network)
  claim result.answers(old self, network)

  var run = Run(self, network)
  while run.is_going() {
    // The prover can find this by itself, but that slows an importer's release.
    invariant run.is_for(old self, network)
    decreases run.steps_left()

    _ = run.advance()
  }

  run.into_found()
}

// - pending: the links from the latest visit have yet to be offered.
// - idle: there's no visit yet, or the latest isn't worth going on from.
// - finished: the search has met its goal, or run out of places.
type Stage = pending | idle | finished

type Run {
  query: Query,
  network: read Network,
  search: Search,
  arrivals: Map<Size, Size> = Map(),
  stage: Stage = :idle,
}
  claim @query.can_search(@network)
  claim @query.is_sound_so_far(@network, @search) and @query.has_begun(@search, @query.starts.size)
  claim @query.lists_arrivals(@network, @arrivals, @search.visits)
  claim @is_at_its_stage()

fn Run.new(take query: Query, network: Network) -> Run {
  proved require query.can_search(network)
  claim result.is_for(old query, network)
  claim result.stage is :idle and result.search.visits.size == 0

  var search = Search()
  for start in query.starts {
    invariant search.visits.size == 0

    search.begin_at(query.first_context().place_at(start))
  }

  Run { query, network, search }
}

fn Run.is_going(self) -> Bool { @stage is not :finished }

// Goes on from the latest visit, makes the next if there is one, and returns its position.
fn Run.advance(edit self) -> Size? {
  proved require @stage is not :finished
  claim @has_advanced(old self)
  claim if result is some(visit) {
    visit == @search.visits.size - 1 and @search.visits[..visit] == old @search.visits
  } else {
    @stage is :finished and @search.visits == old @search.visits
  }

  claim every node, at in @arrivals {
    (old @arrivals).get(node) == at or (result == at and @arrivals.size > old @arrivals.size)
  }

  if @stage is :pending {
    spec before = @search
    @query.extend(@network, edit @search, @search.visits.size - 1)
    proof @query.extensions_stay(@network, before, @search, @search.visits.size - 1)
  }

  prove @query.has_dealt_with(@network, @search, @search.visits.size)
  next = @search.next()
  prove @query.is_sound_so_far(@network, @search)
  proof @search.visits_are_bounded(@query.context_bound(), @network.outgoing.size)
  visit = next else {
    @stage = :finished
    return none
  }

  prove @query.has_dealt_with(@network, @search, visit)
  is_arrival = @query.note_arrival(@network, edit @arrivals, @search.visits)
  @stage = if is_arrival and @query.goal is not none { :finished } else { :pending }
  visit
}

fn Run.into_found(take self) -> Found {
  proved require @stage is :finished
  claim result.answers(old @query, old @network) and result.watched_jumps is none
  claim result.visits == old @search.visits and identical(result.arrivals, old @arrivals)

  spec finished = self
  Run { query, network, search, arrivals, .. } = take self
  found = Found { query, visits: search.visits, arrivals, network: proof_only(network) }
  proof found.search_is_complete(network, finished.search)
  found
}
