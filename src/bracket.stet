// Keeps track of the earliest of some times, as a knockout tournament does of its winner.
//
// A large plan spends most of its time here. A heap is no quicker than searching the whole list,
// since the processor can't predict its branches, but a match is played without one.

// A time, and its position in the list.
pub data Entry { at: Int, index: Size }

// The times are in the second half. Before them, node n has the winner of nodes 2n and 2n + 1.
pub type Bracket { nodes: List<Entry> }

pub fn Bracket.new(times: [Int]) -> Bracket {
  var leaves = 1
  while leaves < times.size { leaves *= 2 }
  var bracket = Bracket { nodes: List.filled(2 * leaves, Entry { at: Int.max_value(), index: 0 }) }
  for index, at in times { bracket.set(index, at) }
  bracket
}

// Of equal times, this is the first in the list. There has to be at least one.
pub fn Bracket.earliest(self) -> Entry { @nodes[1] }

pub fn Bracket.set(edit self, index: Size, at: Int) {
  var node = @nodes.size / 2 + index, winner = Entry { at, index }
  while node > 1 {
    @nodes[node] = winner
    rival = @nodes[node ^ 1]

    // The rival of an odd node comes first in the list, so it wins a tie.
    winner = if rival.at - (node & 1) < winner.at { rival } else { winner }
    node >>= 1
  }

  @nodes[1] = winner
}
