// Counts the moves from one place to another.
import ./scanpath { Scanpath }
import ./visits { Visit }

// How often a visit to one place was followed by one to another, with no long pause between them.
// A place is an item, or none for elsewhere.
pub data Move { from: Size?, to: Size?, count: Int }

pub fn count_moves(path: Scanpath, visits: [Visit]) -> List<Move> {
  var counts = Map<(Size?, Size?), Int>()
  for v in 1..visits.size {
    if not path.is_pause_long(visits[v].first_fixation) {
      counts.increment((visits[v - 1].place, visits[v].place))
    }
  }

  counts
    .map(((from, to), count) => Move { from, to, count })
    .sorted_by(move => (rank(move.from), rank(move.to)))
}

// Elsewhere comes after every item.
fn rank(place: Size?) -> Int {
  if place is some(item) { item } else { Int.max_value() }
}
