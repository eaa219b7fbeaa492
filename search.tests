fn at(stop: Size) -> Place { Place { context: 0, stop } }

test "each place is visited once, nearest first, by the shortest way that was offered" {
  var search = Search()
  search.begin_at(at(0))
  start = try search.next()
  search.follow(Step { visit: start, link: 0 }, 9, at(1))
  search.follow(Step { visit: start, link: 1 }, 5, at(2))
  search.follow(Step { visit: start, link: 2 }, 3, at(1))
  search.follow(Step { visit: start, link: 3 }, 1, at(0))
  expect search.next() == 1 and search.next() == 2 and search.next() is none
  expect search.visits.map(visit => (visit.place.stop, visit.length)) == [(0, 0), (1, 3), (2, 5)]
  expect search.visits[1].last == Step { visit: start, link: 2 }
}

expect total_length(2, 3) == 5
expect total_length(too_long - 2, 1) == too_long - 1
expect total_length(too_long - 2, 3) == too_long
