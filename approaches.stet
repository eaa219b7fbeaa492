// Finds the ways to a jump. Some queries may only descend into a section if they then jump out of
// it, and these let them skip every link that wouldn't get them there.

part of network

// Has each stop from which a search can get to a jump without climbing out of a section, with just
// those of its links that begin such a way. It's empty if the graph has no jumps.
pub type Approaches = Map<Size, LinkGroups>

// Works back from all the jumps at once, and looks at each link at most once.
fn Network.find_approaches(self, direction: Direction) -> Approaches {
  proved require not @is_finished
  claim @are_approaches(result, direction)

  var approaches = Approaches(), done = 0
  for at, link in @links {
    invariant @are_sound_approaches(approaches, direction)
    invariant every earlier in 0..at {
      @links[earlier].role is not :jump
        or lists_approach(approaches, earlier, @links[earlier], direction)
    }

    if link.role is :jump { @add_approaches(edit approaches, [at], direction) }
  }

  while done < approaches.size {
    invariant 0 <= done <= approaches.size and @are_sound_approaches(approaches, direction)
    invariant @has_approaches_to(approaches, done, direction)
    decreases @outgoing.size - done

    proof pigeonhole_in_range(approaches.keys(), stop => stop, 0, @outgoing.size)
    stop = approaches.key_at(done)
    arriving = if direction is :forward { @incoming[stop] } else { @outgoing[stop] }
    descending = if direction is :forward { arriving.entering } else { arriving.leaving }
    @add_approaches(edit approaches, arriving.matched, direction)
    @add_approaches(edit approaches, descending, direction)
    done += 1
  }

  approaches
}

fn Network.add_approaches(
  self,
  edit approaches: Approaches,
  positions: [Size],
  direction: Direction,
) {
  proved require @are_sound_approaches(approaches, direction)
  proved require every at in positions { at < @links.size }
  claim @are_sound_approaches(approaches, direction)
  claim @keeps_approaches(old approaches, approaches, direction)
  claim every at in positions { lists_approach(approaches, at, @links[at], direction) }

  for index, at in positions {
    invariant @are_sound_approaches(approaches, direction)
    invariant @keeps_approaches(old approaches, approaches, direction)
    invariant every done in positions[..index] {
      lists_approach(approaches, done, @links[done], direction)
    }

    link = @links[at]
    stop = if direction is :forward { link.from } else { link.to }
    approaches.get_or_insert(stop, LinkGroups {}).group(link.role).push(at)
  }
}
