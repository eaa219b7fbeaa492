// Runs a query that has a jump limit.
//
// Counting jumps can visit each stop once for every number of them, so the query first searches as
// if it had no limit, and only watches its paths' jumps. If each answer keeps to the limit, it's
// also the shortest that does.
//
// What's marked inline runs for each visit, where a call would add a few percent to a query's work.

part of query

fn Query.run_with_limit(take self, network: Network, limit: JumpLimit) -> Found {
  proved require @can_search(network) and @jumps == :at_most(limit)
  claim result.answers(old self, network)

  var watching = WatchingRun { run: Run(Query { ..self, jumps: :followed }, network), limit }
  while watching.is_going() and watching.work_beyond_limit() == 0 {
    // The prover can find this by itself, but that slows an importer's release.
    invariant watching.is_for(old self, network)
    decreases watching.run.steps_left()

    watching.advance()
  }

  watching.finish()
}

// Returns the run's answers if it has them, and otherwise races it against a run that counts.
fn WatchingRun.finish(take self) -> Found {
  claim result.answers((old self).query(), old @run.network)

  if @has_answered() { return @into_found() }

  query = Query { ..@run.query, jumps: :at_most(@limit) }
  var counting = CountingRun { run: Run(query, @run.network) }, watching = self
  race(edit watching, edit counting)
  if watching.has_answered() { watching.into_found() } else { counting.run.into_found() }
}

// Advances both runs until one has the answers. Once a run goes beyond the limit that it watches,
// there's no telling whether it or one that counts is cheaper. So before each piece of that work,
// the one that counts gets to do as much.
fn race(edit watching: WatchingRun, edit counting: CountingRun) {
  claim watching.limit == old watching.limit and watching.run.continues(old watching.run)
  claim counting.run.continues(old counting.run)
  claim watching.has_answered() or counting.run.stage is :finished

  var credit = 0
  while watching.is_going() {
    // Each run stays on its own query.
    invariant watching.limit == old watching.limit
      and watching.run.continues(old watching.run)
      and counting.run.continues(old counting.run)

    // Credit is only left over if it's too little to pay for one stop's links.
    invariant 0 <= credit <= max_links_at_stop
    decreases watching.run.steps_left()

    credit = counting.spend(credit + watching.work_beyond_limit())
    if not counting.run.is_going() { return }
    watching.advance()
  }

  if watching.is_over_limit { counting.run_to_end() }
}

// A run of the query without its limit, which gives up if its way to an answer has too many jumps.
type WatchingRun {
  run: Run,
  limit: JumpLimit,
  // The jumps on the way to each visit.
  jump_counts: List<JumpCount> = [],
  is_over_limit: Bool = false,
}
  claim @run.query.jumps is :followed
  claim lists_jump_counts(@run.network, @jump_counts, @run.search.visits)
  claim @is_over_limit or are_within(@limit, @jump_counts, @run.arrivals)

fn WatchingRun.is_going(self) -> Bool { @run.is_going() and not @is_over_limit }

fn WatchingRun.has_answered(self) -> Bool { not @run.is_going() and not @is_over_limit }

inline fn WatchingRun.advance(edit self) {
  proved require @run.stage is not :finished and not @is_over_limit
  claim @limit == old @limit and @run.has_advanced(old @run)

  answer_count = @run.arrivals.size
  visit = @run.advance() else return
  jumps = if @run.search.visits[visit].last is some(step) {
    @jump_counts[step.visit] + if @run.network.links[step.link].role is :jump { 1 } else { 0 }
  } else {
    0
  }

  @jump_counts.push(jumps)
  @is_over_limit = jumps > @limit and @run.arrivals.size > answer_count
}

// How many links the next `advance` will offer that a run that counted would have left alone.
inline fn WatchingRun.work_beyond_limit(self) -> Size {
  claim result <= max_links_at_stop

  jumps = @jump_counts.last() else return 0
  if jumps < @limit { return 0 }
  @run.count_next_links(if jumps == @limit { :needing_a_jump } else { :all })
}

fn WatchingRun.into_found(take self) -> Found {
  proved require @run.stage is :finished and not @is_over_limit
  claim result.answers((old self).query(), old @run.network)

  WatchingRun { run, limit, jump_counts, .. } = take self
  unlimited = run.into_found()
  Found {
    ..unlimited,
    query: Query { ..unlimited.query, jumps: :at_most(limit) },
    watched_jumps: proof_only(jump_counts),
  }
}

// A run of the query itself, which tells places apart by the jumps that it took to get there.
type CountingRun { run: Run, fewest_jumps: FewestJumps = Map() }
  claim lists_jumps(@fewest_jumps, @run.search.visits)

// For each phase and stop, the fewest jumps of any visit so far.
type FewestJumps = Map<(Phase, Size), JumpCount>

fn CountingRun.advance(edit self) {
  proved require @run.stage is not :finished
  claim @run.has_advanced(old @run)

  _ = @run.advance()
  if @run.stage is :pending and not note_jumps(edit @fewest_jumps, @run.search.visits) {
    @run.stage = :idle
  }
}

// Records the latest visit's jumps, and says whether it's worth going on from there. It isn't if an
// earlier visit had no more jumps, since that one is as near and can go wherever this one can.
// Otherwise a search would go round a circle of jumps until it had used up its limit.
fn note_jumps(edit fewest_jumps: FewestJumps, visits: [Visit]) -> Bool {
  proved require visits.size > 0

  // This condition can't be a `proved require`, since it calls `context_of`, as the code does. An
  // importer that says `must terminate` or `must not panic` would then be refused.
  claim if lists_jumps(old fewest_jumps, visits[..visits.size - 1]) {
    lists_jumps(fewest_jumps, visits) and (result or is_outdone(visits, visits.size - 1))
  }

  place = visits[visits.size - 1].place
  Context { phase, jump_count } = context_of(place)
  key = (phase, place.stop)
  if fewest_jumps.get(key) is some(fewest) and fewest <= jump_count { return false }
  fewest_jumps[key] = jump_count
  true
}

// Advances while its credit lasts, paying one for each link that it offers. Returns what's left.
fn CountingRun.spend(edit self, credit: Size) -> Size {
  claim @run.continues(old @run) and (@run.stage is :finished or result <= max_links_at_stop)

  var left = credit
  while left > 0 and @run.is_going() {
    // The prover can find this by itself, but that slows an importer's release.
    invariant @run.continues(old @run) and 0 <= left <= credit
    decreases @run.steps_left()

    work = @run.count_next_links(:all)
    if work > left { break }
    left -= work
    @advance()
  }

  left
}

fn CountingRun.run_to_end(edit self) {
  claim @run.continues(old @run) and @run.stage is :finished

  while @run.is_going() {
    // The prover can find this by itself, but that slows an importer's release.
    invariant @run.continues(old @run)
    decreases @run.steps_left()

    @advance()
  }
}

// A stop's links are in four groups. Each of those is a List, which holds at most 2^48 items. This
// bound is only here to show that a run's credit can't overflow.
const group_count = 4
const max_group_size = 1 << 48
const max_links_at_stop = group_count * max_group_size

// A link needs a jump if it is one, or if it leads where only a jump can make a path obey the rule.
type LinkChoice = all | needing_a_jump

// Counts links that the next `advance` will offer, which is how a race measures work.
fn Run.count_next_links(self, choice: LinkChoice) -> Size {
  claim result <= max_links_at_stop

  if @stage is not :pending { return 0 }
  @query.count_links(@network, @search.visits[@search.visits.size - 1].place, choice)
}

// Counts links that `extend` would offer from a place.
fn Query.count_links(self, network: Network, place: Place, choice: LinkChoice) -> Size {
  proved require place.stop < network.outgoing.size
  claim result <= max_links_at_stop

  @count_group(network, place, choice, :level)
    + @count_group(network, place, choice, :enter)
    + @count_group(network, place, choice, :leave)
    + @count_group(network, place, choice, :jump)
}

inline fn Query.count_group(
  self,
  network: Network,
  place: Place,
  choice: LinkChoice,
  role: Role,
) -> Size {
  proved require place.stop < network.outgoing.size
  claim result <= max_group_size

  context = @context_after(context_of(place), role) else return 0
  if choice is :needing_a_jump and role is not :jump and not @needs_jump(context) { return 0 }
  groups = @links_into(network, place.stop, context) else return 0
  groups.group(role).size
}
