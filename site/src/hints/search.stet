// Looks for the fewest pieces that finish a position. Each split makes three more pieces, so those
// take the fewest splits, and the tray can be split and merged into any that have the right area.
import ../rules/coverage { cells_under }
import ../rules/family { Family }
import ../rules/footprint { footprint }
import ../rules/lattice { Cell }
import ../rules/piece { Kind, Piece, Scale }
import ./patch { Place, patches, places_in, prune }
import ./sweep { Fillings, Swept, sweep }

// `cells` are where the trouble is. There are none if it's with the families' areas.
pub type Finding = finished_by(List<Piece>) | stuck(cells: List<Cell>, is_certain: Bool)

type Direction = down | right | up | left

// Large pieces first gives good scores, and par's pieces first gets stuck less often.
type Taste = large_first | par_first

// `par` is the level's solution, and the placed pieces have no stripes. `limit` is for each sweep
// of each patch, and with none, the answer is the best that there is. This runs as Wasm.
export fn search(par: [Piece], placed: [Piece], limit: Int?) -> Finding {
  covered = Set.of(cells_under(placed))
  bare = cells_under(par).filter(cell => not covered.has(cell))

  // Small pieces come first, since they're the likeliest to fit when places are pruned.
  kinds = Scale.all.reversed()
    .flat_map(scale => Family.all.reversed().map(family => Kind { family, scale }))
    .filter(kind => kind.area() <= area_to_lay(par, placed, kind.family))

  var so_far = Fillings(), is_certain = true, unfilled = List<Cell>()
  so_far[0] = []
  for patch in patches(par[0].lattice(), bare) {
    if not can_add_up(kinds, patch.size) { return :stuck(patch, true) }
    var places = places_in(par[0].lattice(), patch, kinds)
    if prune(edit places, patch.size) is some(cell) { return :stuck([patch[cell]], true) }
    swept = sweep_each_way(par, patch, places, limit)
    if swept.fillings.is_empty() {
      if swept.is_complete { return :stuck(patch, true) }
      unfilled = patch
    }

    is_certain = is_certain and swept.is_complete
    so_far = joined(so_far, swept.fillings)
  }

  share = area_to_lay(par, placed, par[0].kind.family)
  missing = so_far.get(share) else return :stuck(unfilled, is_certain)
  :finished_by(missing)
}

// How much of a family a win has still to put on the mat.
fn area_to_lay(par: [Piece], placed: [Piece], family: Family) -> Int {
  area_of(family, par) - area_of(family, placed)
}

fn area_of(family: Family, pieces: [Piece]) -> Int {
  pieces.filter(piece => piece.kind.family == family).sum(piece => piece.kind.area())
}

// One sweep that's complete settles the patch. Otherwise this keeps the best that any of them
// found.
fn sweep_each_way(par: [Piece], patch: [Cell], places: [Place], limit: Int?) -> Swept {
  var all = Swept { fillings: Fillings(), is_complete: false }
  footprints = Set.of(par.map(footprint))
  is_in_par = places.map(place => footprints.has(footprint(place.piece)))
  for taste in Taste.all {
    preferred = indexes_by(places.size, i => rank(taste, places[i].piece.kind, is_in_par[i]))
    for direction in Direction.all.sorted_by(direction => breadth(direction, patch)) {
      cells = indexes_by(patch.size, i => position(direction, patch[i]))
      swept = sweep(places, cells, preferred, par[0].kind.family, limit)
      if swept.is_complete { return swept }
      for share, pieces in take swept.fillings { offer(edit all.fillings, share, pieces) }
    }
  }

  all
}

// Whether pieces of these kinds could have this area in all, however many there are of each.
fn can_add_up(kinds: [Kind], area: Int) -> Bool {
  var is_possible: List<Bool> = [true]
  for total in 1..=area {
    is_possible.push(kinds.any(kind => kind.area() <= total and is_possible[total - kind.area()]))
  }

  is_possible[area]
}

fn indexes_by(count: Size, key: fn(Size) -> (Int, Int)) -> List<Size> {
  var indexes = List<Size>()
  for index in 0..count { indexes.push(index) }
  indexes.sorted_by(key)
}

fn rank(taste: Taste, kind: Kind, is_in_par: Bool) -> (Int, Int) {
  match taste {
    :large_first => (-kind.scale.side, Int(not is_in_par))
    :par_first => (Int(not is_in_par), kind.scale.side)
  }
}

// The line that a cell is on, and how far along it.
fn position(direction: Direction, cell: Cell) -> (Int, Int) {
  match direction {
    :down => (cell.y, cell.x)
    :right => (cell.x, cell.y)
    :up => (-cell.y, -cell.x)
    :left => (-cell.x, -cell.y)
  }
}

// A sweep along short lines has far fewer positions to look at than one along long ones.
fn breadth(direction: Direction, patch: [Cell]) -> Int {
  var lengths = Map<Int, Int>()
  for cell in patch { lengths.get_or_insert(position(direction, cell).0, 0) += 1 }
  lengths.values().sum(length => length * length)
}

fn joined(one: Fillings, another: Fillings) -> Fillings {
  var both = Fillings()
  for share, pieces in one {
    for other_share, others in another { offer(edit both, share + other_share, pieces + others) }
  }

  both
}

fn offer(edit best: Fillings, share: Int, take pieces: List<Piece>) {
  if best.get(share) is some(rival) and rival.size <= pieces.size { return }
  best[share] = pieces
}
