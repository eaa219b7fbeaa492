// Runs a query's search, a visit at a time.

part of query

pub fn Query.run(take self, network: Network) -> Found {
  proved require network.is_finished and every start in @starts { start < network.node_count }
  claim result.query == old self and result.is_about(network) and result.is_complete(network)

  Run(self, network).finish()
}

// - pending: the links from the latest visit have yet to be offered.
// - idle: there's no visit yet, or the latest isn't worth going on from.
// - finished: the search has met its goal, or run out of places.
type Stage = pending | idle | finished

type Run {
  query: Query,
  network: read Network,
  search: Search,
  arrivals: Map<Size, Size> = Map(),
  fewest_jumps: FewestJumps = Map(),
  stage: Stage = :idle,
}
  claim @network.is_finished and every start in @query.starts { start < @network.node_count }
  claim @query.is_sound_so_far(@network, @search) and @query.has_begun(@search, @query.starts.size)
  claim @query.lists_arrivals(@network, @arrivals, @search.visits)
  claim lists_jumps(@fewest_jumps, @search.visits)
  claim @is_at_its_stage()

fn Run.new(take query: Query, network: Network) -> Run {
  proved require network.is_finished and every start in query.starts { start < network.node_count }
  claim result.query == old query and identical(result.network, network)

  var search = Search()
  for at, start in query.starts {
    invariant search.visits.size == 0
      and query.is_sound_so_far(network, search)
      and query.has_begun(search, at)

    search.begin_at(Place { context: query.first_context(), stop: start })
  }

  Run { query, network, search }
}

// Goes on from the latest visit, and makes the next.
fn Run.advance(edit self) {
  proved require @stage is not :finished
  claim @query == old @query and identical(@network, old @network)
  claim 0 <= @steps_left() < (old self).steps_left()

  if @stage is :pending {
    spec before = @search
    @query.extend(@network, edit @search, @search.visits.size - 1)
    proof @query.extensions_stay(@network, before, @search, @search.visits.size - 1)
  }

  prove @query.has_dealt_with(@network, @search, @search.visits.size)
  next = @search.next()
  prove @query.is_sound_so_far(@network, @search)
  proof @search.visits_are_bounded(@query.context_count(@network), @network.outgoing.size)
  visit = next else {
    @stage = :finished
    return
  }

  prove @query.has_dealt_with(@network, @search, visit)
  @query.note_arrival(@network, edit @arrivals, @search.visits)
  @stage = if @query.goal is not none and not @arrivals.is_empty() {
    :finished
  } else if @query.counts_jumps(@network) and not note_jumps(edit @fewest_jumps, @search.visits) {
    :idle
  } else {
    :pending
  }
}

fn Run.finish(take self) -> Found {
  claim result.query == old @query
  claim result.is_about(old @network) and result.is_complete(old @network)

  var run = self
  while run.stage is not :finished {
    invariant run.query == old @query and identical(run.network, old @network)
    decreases run.steps_left()

    run.advance()
  }

  // This bound is why a limit that isn't counted is still kept.
  proof run.search.visits_are_bounded(
    run.query.context_count(run.network),
    run.network.outgoing.size,
  )
  spec finished = run
  Run { query, network, search, arrivals, .. } = take run
  found = Found { query, visits: search.visits, arrivals, network: proof_only(network) }
  proof found.search_is_complete(network, finished.search)
  found
}
