// Runs a query's search, a visit at a time.
//
// Counting jumps can visit each stop once for every number of them, so a query with a limit first
// searches as if it had none, and only watches its paths' jumps. If each answer keeps to the limit,
// it's also the shortest that does.

part of query

pub fn Query.run(take self, network: Network) -> Found {
  proved require network.is_finished and every start in @starts { start < network.node_count }
  claim result.query.asks_the_same(old self)
  claim result.is_about(network) and result.is_complete(network)

  var run = Run(self, network)
  while run.is_going() and run.work_beyond_limit() == 0 {
    decreases run.steps_left()

    run.advance()
  }

  if run.stage is :finished { run.finish() } else { run.race().finish() }
}

// - pending: the links from the latest visit have yet to be offered.
// - idle: there's no visit yet, or the latest isn't worth going on from.
// - finished: the search has met its goal, or run out of places.
// - over_limit: it watches a limit, and its way to an answer had too many jumps.
type Stage = pending | idle | finished | over_limit

type Run {
  query: Query,
  network: read Network,
  search: Search,
  arrivals: Map<Size, Size> = Map(),
  fewest_jumps: FewestJumps = Map(),
  // The jumps on the way to each visit, if the query watches a limit.
  jump_counts: List<Size> = [],
  stage: Stage = :idle,
}
  claim @network.is_finished and every start in @query.starts { start < @network.node_count }
  claim @query.is_sound_so_far(@network, @search) and @query.has_begun(@search, @query.starts.size)
  claim @query.lists_arrivals(@network, @arrivals, @search.visits)
  claim lists_jumps(@fewest_jumps, @search.visits)
  claim @query.lists_jump_counts(@network, @jump_counts, @search.visits)
  claim @is_at_its_stage()

fn Run.new(take query: Query, network: Network) -> Run {
  proved require network.is_finished and every start in query.starts { start < network.node_count }
  claim result.query == old query and identical(result.network, network) and result.stage is :idle

  var search = Search()
  for at, start in query.starts {
    invariant search.visits.size == 0
      and query.is_sound_so_far(network, search)
      and query.has_begun(search, at)

    search.begin_at(Place { context: query.first_context(), stop: start })
  }

  Run { query, network, search }
}

fn Run.is_going(self) -> Bool { @stage is :pending | :idle }

// Goes on from the latest visit, and makes the next.
fn Run.advance(edit self) {
  proved require @stage is :pending | :idle
  claim @query == old @query and identical(@network, old @network)
  claim if @query.counts_jumps { @stage is not :over_limit }
  claim 0 <= @steps_left() < (old self).steps_left()

  if @stage is :pending {
    spec before = @search
    @query.extend(@network, edit @search, @search.visits.size - 1)
    proof @query.extensions_stay(@network, before, @search, @search.visits.size - 1)
  }

  prove @query.has_dealt_with(@network, @search, @search.visits.size)
  next = @search.next()
  prove @query.is_sound_so_far(@network, @search)
  proof @search.visits_are_bounded(@query.context_count(), @network.outgoing.size)
  visit = next else {
    @stage = :finished
    return
  }

  prove @query.has_dealt_with(@network, @search, visit)
  is_arrival = @query.note_arrival(@network, edit @arrivals, @search.visits)
  if @query.watched_limit() is some(limit) {
    jumps = if @search.visits[visit].last is some(step) {
      @jump_counts[step.visit] + if @network.links[step.link].role is :jump { 1 } else { 0 }
    } else {
      0
    }

    @jump_counts.push(jumps)
    if is_arrival and jumps > limit {
      @stage = :over_limit
      return
    }
  }

  @stage = if is_arrival and @query.goal is not none {
    :finished
  } else if @query.counts_jumps and not note_jumps(edit @fewest_jumps, @search.visits) {
    :idle
  } else {
    :pending
  }
}

// How many links the next `advance` will offer.
fn Run.work(self) -> Size {
  claim result <= 4 * max_list_size

  if @stage is not :pending { return 0 }
  @query.count_links(@network, @search.visits[@search.visits.size - 1].place, -1)
}

// How many of those a search that counted jumps would have left alone.
fn Run.work_beyond_limit(self) -> Size {
  claim result <= 4 * max_list_size and (result == 0 or @query.can_count())

  limit = @query.watched_limit() else return 0
  if @stage is not :pending { return 0 }
  latest = @search.visits.size - 1
  spare_jumps = limit - @jump_counts[latest]
  if spare_jumps > 0 { return 0 }
  @query.count_links(@network, @search.visits[latest].place, spare_jumps)
}

// Once a run goes beyond the limit that it watches, there's no telling whether it or one that
// counts is cheaper. So before each piece of that work, one that counts gets to do as much. This
// returns the one that finishes first, or the one that's left if this one goes over its limit.
fn Run.race(take self) -> Run {
  proved require @stage is not :finished and @query.can_count()
  claim result.answers(old @query, old @network)
  claim result.stage is :finished or (result.query.counts_jumps and result.stage is not :over_limit)

  var counting = Run(Query { ..@query, counts_jumps: true }, @network)
  var watching = self, credit = 0
  while watching.is_going() {
    invariant watching.answers(old @query, old @network) and 0 <= credit <= 4 * max_list_size
    invariant counting.answers(old @query, old @network)
      and counting.query.counts_jumps
      and counting.is_going()
    decreases watching.steps_left()

    credit += watching.work_beyond_limit()
    while credit > 0 {
      invariant counting.answers(old @query, old @network)
        and counting.query.counts_jumps
        and counting.is_going()
      invariant credit >= 0
      decreases counting.steps_left()

      work = counting.work()
      if work > credit { break }
      credit -= work
      counting.advance()
      if counting.stage is :finished { return counting }
    }

    watching.advance()
  }

  if watching.stage is :finished { watching } else { counting }
}

fn Run.finish(take self) -> Found {
  proved require @stage is :finished or (@query.counts_jumps and @stage is not :over_limit)
  claim result.query == old @query
  claim result.is_about(old @network) and result.is_complete(old @network)

  var run = self
  while run.stage is not :finished {
    invariant run.stage is :finished or (run.query.counts_jumps and run.stage is not :over_limit)
    decreases run.steps_left()

    run.advance()
  }

  spec finished = run
  Run { query, network, search, arrivals, jump_counts, .. } = take run
  found = Found {
    query,
    visits: search.visits,
    arrivals,
    jump_counts: proof_only(jump_counts),
    network: proof_only(network),
  }

  proof found.search_is_complete(network, finished.search)
  found
}
