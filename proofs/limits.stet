// What a run that watches a limit, and one that counts toward it, keep track of.

part of query

// Each count is the number of jumps on the way to its visit.
spec fn lists_jump_counts(network: Network, counts: [JumpCount], visits: [Visit]) -> Bool {
  counts.size == visits.size and every at, visit in visits {
    counts[at] <= at
      and if visit.last is some(step) {
        step.visit < at
          and step.link < network.links.size
          and counts[at] == counts[step.visit] + turn_of(network.links[step.link]).jump_count
      }
  }
}

// No answer's way has more jumps than the limit.
spec fn are_within(limit: Int, counts: [JumpCount], arrivals: Map<Size, Size>) -> Bool {
  every _, at in arrivals { at < counts.size and counts[at] <= limit }
}

// The query that it's trying to answer.
spec fn WatchingRun.query(self) -> Query { Query { ..@run.query, jumps: :at_most(@limit) } }

spec fn WatchingRun.is_for(self, query: Query, network: Network) -> Bool {
  @query() == query and identical(@run.network, network)
}

// Each count is that of one of the visits.
spec fn lists_jumps(fewest_jumps: FewestJumps, visits: [Visit]) -> Bool {
  every key, fewest in fewest_jumps {
    any visit in visits {
      key == (context_of(visit.place).phase, visit.place.stop)
        and fewest == context_of(visit.place).jump_count
    }
  }
}
