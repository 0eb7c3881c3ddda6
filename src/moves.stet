// Counts the moves from one place to another.
import ./scanpath { Scanpath }
import ./visits { Visit, are_visits_of }

// How often a visit to one place was followed by one to another, with no long pause between them.
// A place is an item, or none for elsewhere.
pub data Move { from: Size?, to: Size?, count: Int }

// Whether visit `v` is reached by a move between these places.
pub spec fn is_move(path: Scanpath, visits: [Visit], v: Int, from: Size?, to: Size?) -> Bool {
  0 < v < visits.size
    and visits[v - 1].place == from
    and visits[v].place == to
    and visits[v].start - visits[v - 1].end <= path.max_pause
}

spec fn count_between(path: Scanpath, visits: [Visit], end: Int, from: Size?, to: Size?) -> Int {
  range_list(0, end).count(v => is_move(path, visits, v, from, to))
}

spec fn comes_before(a: Size?, b: Size?) -> Bool {
  a is some(item) and (b is not some(other) or item < other)
}

// Whether each pair of places that has a move is listed once, with its count, and in order.
pub spec fn are_moves_of(path: Scanpath, visits: [Visit], moves: [Move]) -> Bool {
  opaque
  (every move in moves {
    0 < move.count == count_between(path, visits, visits.size, move.from, move.to)
  })
    and (every v in 1..visits.size {
      (from, to) = (visits[v - 1].place, visits[v].place)
      if is_move(path, visits, v, from, to) {
        any move in moves { move.from == from and move.to == to }
      }
    })
    and every m in 1..moves.size {
      (a, b) = (moves[m - 1], moves[m])
      comes_before(a.from, b.from) or (a.from == b.from and comes_before(a.to, b.to))
    }
}

pub fn count_moves(path: Scanpath, visits: [Visit]) -> List<Move> {
  proved require path.is_well_formed(), are_visits_of(path, visits)
  claim are_moves_of(path, visits, result)

  var counts = Map<(Size?, Size?), Int>()
  for v in 1..visits.size {
    // Each pair has the number of its moves so far, and is only there if it has one.
    invariant every pair: (Size?, Size?) {
      (counts.get(pair) else 0) == count_between(path, visits, v, pair.0, pair.1)
    }

    invariant every _, count in counts { 0 < count <= v }
    invariant every done in 1..v {
      pair = (visits[done - 1].place, visits[done].place)
      if is_move(path, visits, done, pair.0, pair.1) { counts.has(pair) }
    }

    prove path.pause(visits[v].first_fixation) == visits[v].start - visits[v - 1].end
    if not path.is_pause_long(visits[v].first_fixation) {
      counts.increment((visits[v - 1].place, visits[v].place))
    }
  }

  moves = counts.map(((from, to), count) => Move { from, to, count })
  prove every move in moves {
    0 < move.count == count_between(path, visits, visits.size, move.from, move.to)
  }

  prove every pair, _ in counts {
    any move in moves { move.from == pair.0 and move.to == pair.1 }
  }

  prove every m in 0..moves.size {
    every n in 0..m { moves[m].from != moves[n].from or moves[m].to != moves[n].to }
  }

  // No pair is listed twice, so the order is strict.
  in_order = moves.sorted_by(move => (rank(move.from), rank(move.to)))
  prove every m in 0..in_order.size {
    every n in 0..m {
      in_order[m].from != in_order[n].from or in_order[m].to != in_order[n].to
    }
  }

  in_order
}

// Elsewhere comes after every item.
fn rank(place: Size?) -> Int {
  if place is some(item) { item } else { Int.max_value() }
}
