// Tries the ways to fill a patch, by always covering the first bare cell in a fixed order.
//
// A sweep that's cut short has tried exactly the fillings that come before some point in that
// order. Laying a piece of one of them only takes steps out of the way to it, so the same sweep of
// what's left gets that far again. That's why hints keep their word with no memory of what they've
// said. It depends on the order of the cells and of the places never changing with the position.
import bitset { BitSet }
import ../rules/family { Family }
import ../rules/piece { Piece }
import ./patch { Place }

// The last level has two families, whose areas both have to come out right. So the best filling is
// kept for each `share`, which is the area that's in one of them.
pub type Fillings = Map<Int, List<Piece>>

pub data Swept { fillings: Fillings, is_complete: Bool }

// A way to fill what's left: a place, and then the way that's at `rest`.
data Way { share: Int, piece_count: Int, place: Int, rest: Int }

// The ways from one position to the end, as a range of the list of them all.
data Span { from: Int, to: Int }

type Sweep {
  cells: List<Size>,
  // For each of those cells, the places that start at it.
  choices: List<List<Size>>,
  shared: Family,
  steps_left: Int?,
  is_complete: Bool = true,
  covered: BitSet = BitSet(),
  seen: Map<List<u64>, Span> = Map(),
  // The first is the way to fill nothing.
  ways: List<Way> = [Way { share: 0, piece_count: 0, place: 0, rest: 0 }],
}

// `cells` and `preferred` are the orders to take the cells and the places in. It looks at no more
// than `limit` positions.
pub fn sweep(
  places: [Place],
  cells: [Size],
  preferred: [Size],
  shared: Family,
  limit: Int?,
) -> Swept {
  var ranks = List.filled(cells.size, 0), choices = List.filled(cells.size, List<Size>())
  for rank, cell in cells { ranks[cell] = rank }
  for index in preferred {
    var first = cells.size
    for cell in places[index].cells.iter() { first = min(first, ranks[cell]) }
    choices[first].push(index)
  }

  var state = Sweep { cells, choices, shared, steps_left: limit }, fillings = Fillings()
  found = state.fill(places, 0)
  for start in found.from..found.to {
    fillings[state.ways[start].share] = state.pieces_of(places, start)
  }

  Swept { fillings, is_complete: state.is_complete }
}

// Every cell before `start` is covered already.
fn Sweep.fill(edit self, places: [Place], start: Int) -> Span {
  var gap = start
  while gap < @cells.size and @covered.has(@cells[gap]) { gap += 1 }
  if gap == @cells.size { return Span { from: 0, to: 1 } }
  if @seen.get(@covered.key()) is some(known) { return known }
  if @steps_left == 0 {
    @is_complete = false
    return Span { from: 0, to: 0 }
  }

  @steps_left = @steps_left.map(steps => steps - 1)
  var best = List<Way>()
  for choice in 0..@choices[gap].size {
    index = @choices[gap][choice]
    place = places[index]
    if @covered.has_any(place.cells) { continue }
    @covered.add_all(place.cells)
    onward = @fill(places, gap)
    @covered.remove_all(place.cells)

    own_share = if place.piece.kind.family == @shared { place.piece.kind.area() } else { 0 }
    for rest in onward.from..onward.to {
      Way { share, piece_count, .. } = @ways[rest]
      offer(edit best, Way {
        share: share + own_share,
        piece_count: piece_count + 1,
        place: index,
        rest,
      })
    }

    // A later choice might lead to a position that's been seen, but the next sweep couldn't be
    // relied on to get that far.
    if not @is_complete { break }
  }

  span = Span { from: @ways.size, to: @ways.size + best.size }
  @ways.append(best)
  @seen[@covered.key()] = span
  span
}

fn offer(edit best: List<Way>, way: Way) {
  rival = best.find_where(other => other.share == way.share) else return best.push(way)
  if way.piece_count < best[rival].piece_count { best[rival] = way }
}

fn Sweep.pieces_of(self, places: [Place], start: Int) -> List<Piece> {
  var pieces = List<Piece>(), at = start
  while at != 0 {
    pieces.push(places[@ways[at].place].piece)
    at = @ways[at].rest
  }

  pieces
}
