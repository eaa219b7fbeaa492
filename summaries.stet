// Finds the balanced stretches from each entry, and adds a summary link for each way that one can
// return through its door.

part of network

// For one node, the positions of the closing edges that leave it with each tag.
type Closings = Map<Size, List<Size>>

fn closings_by_node(node_count: Size, edges: [NumberedEdge]) -> List<Closings> {
  proved require every edge in edges { edge.from < node_count }
  claim result.size == node_count and lists_closings(result, edges, edges.size)

  var closings = List.filled(node_count, Closings())
  for at, edge in edges {
    invariant closings.size == node_count and lists_closings(closings, edges, at)

    if edge.kind is :close(tag) { closings[edge.from].get_or_insert(tag, []).push(at) }
  }

  closings
}

// Returns each door together with each closing edge that has its tag. An entry or an exit may have
// a tag for every caller in the graph, so this goes through whichever has fewer.
fn matching_pairs(doors: Doors, closings: Closings) -> List<(Size, Size)> {
  claim every pair in result { is_matching_pair(doors, closings, pair) }
  claim every tag, _ in doors { has_pairs_for(tag, doors, closings, result) }

  var pairs = List<(Size, Size)>()
  tags = if doors.size < closings.size { doors.keys() } else { closings.keys() }
  for at, tag in tags {
    invariant every done in tags[..at] { has_pairs_for(done, doors, closings, pairs) }

    door = doors.get(tag) else continue
    edges = closings.get(tag) else continue
    pairs.append(edges.map(edge => (door, edge)))
  }

  pairs
}

type Work {
  search: Search = Search(),
  // For each door, the stretches that end there.
  waiting: List<List<Size>>,
  // The two ends of each summary.
  summarized: Set<(Size, Size)> = Set(),
}

// Searches from all the entries at once. Each new summary lets the stretches that have reached its
// door go further, which may lead to more summaries. Recursion needs no special care, since each
// entry visits each stop only once.
fn Network.add_summaries(edit self, doors: [Doors], closings: [Closings]) {
  proved require not @is_finished and @lists_doors(doors) and @has_level_links(@edges.size)
  proved require closings.size == @node_count and lists_closings(closings, @edges, @edges.size)
  proved require every link in @links { link.role is :level and @is_sound_link(link, []) }
  claim @has_same_graph(old self) and @is_sound()
  claim @has_level_links(@edges.size) and @has_all_summaries()

  var work = Work { waiting: List.filled(@outgoing.size, []) }
  for entry in 0..@node_count {
    invariant work.search.visits.size == 0 and @is_consistent(work, 0)
    invariant @has_begun(work.search, entry)

    if not doors[entry].is_empty() { work.search.begin_at(Place { context: entry, stop: entry }) }
  }

  while work.search.next() is some(stretch) {
    invariant @has_grown(old self)
      and @is_consistent(work, work.search.visits.size)
      and @has_begun(work.search, @node_count)
    invariant every visit in work.search.visits { @is_summarized(visit) }
    decreases @node_count * @outgoing.size - work.search.visits.size

    proof work.search.visits_are_bounded(@node_count, @outgoing.size)
    prove @is_sound_so_far(work.search)
    @extend_stretch(edit work, stretch)
    prove @has_begun(work.search, @node_count)
    place = work.search.visits[stretch].place
    if place.stop < @node_count {
      pairs = matching_pairs(doors[place.context], closings[place.stop])
      spec before = self
      @close_stretch(edit work, stretch, pairs)
      proof @pairs_cover_closings(doors, closings, work.search.visits[stretch], pairs)
      proof @summaries_stay(before, work.search.visits[..stretch])
    }
  }

  proof @level_links_stay(old self)
  proof @finished_work_is_closed(work)
  @stretches = work.search.visits
}

// Offers each link that leaves the newest stretch's end. At a door, more links may follow.
fn Network.extend_stretch(self, edit work: Work, stretch: Size) {
  proved require stretch == work.search.visits.size - 1 and @is_consistent(work, stretch)
  claim @is_consistent(work, stretch + 1) and work.search.has_grown(old work.search)

  place = work.search.visits[stretch].place
  for at, link in @outgoing[place.stop].matched {
    invariant @is_sound_so_far(work.search) and work.search.has_grown(old work.search)
    invariant every done in @outgoing[place.stop].matched[..at] {
      has_followed(work.search, work.search.visits[stretch], @links[done])
    }

    @extend(edit work.search, Step { visit: stretch, link })
  }

  if place.stop >= @node_count { work.waiting[place.stop].push(stretch) }
}

// Makes a summary of a stretch for each door and closing edge that fit around it.
fn Network.close_stretch(edit self, edit work: Work, stretch: Size, pairs: [(Size, Size)]) {
  proved require stretch == work.search.visits.size - 1
    and @is_consistent(work, work.search.visits.size)
  proved require every pair in pairs {
    @edges.get(pair.1) is some(edge)
      and @is_sound_link(
        Link {
          from: pair.0,
          to: edge.to,
          edge: pair.1,
          role: :summary(stretch),
          length: capped(work.search.visits[stretch].length + 1),
        },
        work.search.visits,
      )
  }

  claim @has_grown(old self) and work.search.has_grown(old work.search)
  claim @is_consistent(work, work.search.visits.size)
  claim every pair in pairs {
    @has_link(pair.0, @edges[pair.1].to, work.search.visits[stretch].length + 1)
  }

  length = total_length(work.search.visits[stretch].length, 1)
  for (door, edge) in pairs {
    // Stretches come shortest first, so a later summary with the same ends is no better.
    to = @edges[edge].to
    if work.summarized.has((door, to)) { continue }
    @add_summary(edit work, Link { from: door, to, edge, role: :summary(stretch), length })
  }
}

// Adds a summary, and offers it to each stretch that's waiting at its door.
fn Network.add_summary(edit self, edit work: Work, summary: Link) {
  proved require @is_consistent(work, work.search.visits.size)
  proved require summary.role is :summary(_) and @is_sound_link(summary, work.search.visits)
  proved require summary.length == capped(radius(work.search.visits) + 1)
  claim @has_grown(old self) and work.search.has_grown(old work.search)
  claim @is_consistent(work, work.search.visits.size)
    and @has_link(summary.from, summary.to, summary.length)

  @add(summary)
  for at, visit in work.waiting[summary.from] {
    invariant @is_sound_so_far(work.search) and work.search.has_grown(old work.search)
    invariant every done in work.waiting[summary.from][..at] {
      has_followed(work.search, work.search.visits[done], summary)
    }

    @extend(edit work.search, Step { visit, link: @links.size - 1 })
  }

  work.summarized.add((summary.from, summary.to))
}

fn Network.extend(self, edit search: Search, step: Step) {
  proved require @is_sound_so_far(search)
  proved require step.visit < search.visits.size and step.link < @links.size
  proved require search.visits[step.visit].place.stop == @links[step.link].from
  proved require search.visits[step.visit].length + @links[step.link].length
    >= radius(search.visits)
  claim @is_sound_so_far(search) and search.has_grown(old search)
  claim has_followed(search, search.visits[step.visit], @links[step.link])

  link = @links[step.link]
  entry = search.visits[step.visit].place.context
  search.follow(step, link.length, Place { context: entry, stop: link.to })
}
