// A connected part of what's bare, and the places where a piece could lie in it.
import bitset { BitSet }
import ../rules/footprint { in_order, shape_of }
import ../rules/lattice { Cell, Lattice }
import ../rules/piece { Kind, Piece }

// Cells are named by their positions in the patch. `rim` has those that touch the piece.
pub data Place { piece: Piece, cells: BitSet, rim: List<Size> }

// No piece can lie in two patches, so each can be filled by itself. The smallest comes first.
pub fn patches(lattice: Lattice, bare: [Cell]) -> List<List<Cell>> {
  var unseen = Set.of(bare), found = List<List<Cell>>()
  for start in in_order(bare) {
    if not unseen.swap_remove(start) { continue }
    var patch: List<Cell> = [start], done = 0
    while done < patch.size {
      for next in lattice.neighbors(patch[done]) {
        if unseen.swap_remove(next) { patch.push(next) }
      }

      done += 1
    }

    found.push(patch)
  }

  found.sorted_by(patch => patch.size)
}

// Every different way that a piece of these kinds can lie in the patch.
pub fn places_in(lattice: Lattice, patch: [Cell], kinds: [Kind]) -> List<Place> {
  var numbers = Map<Cell, Size>()
  for number, cell in patch { numbers[cell] = number }

  var places = List<Place>()
  for shape in kinds.filter(kind => kind.area() <= patch.size).flat_map(distinct_facings) {
    own = shape.cells()
    rim = Set.of(own.flat_map(cell => lattice.neighbors(cell)).filter(cell => not own.has(cell)))
    for anchor in patch {
      step = own[0].step_to(anchor) else continue
      if not own.all(cell => numbers.has(cell.moved(step))) { continue }
      var place = Place { piece: shape.moved(step), cells: BitSet(), rim: [] }
      for cell in own { place.cells.add(numbers[cell.moved(step)]) }
      for cell in rim {
        if numbers.get(cell.moved(step)) is some(number) { place.rim.push(number) }
      }

      places.push(place)
    }
  }

  places
}

// A piece in each facing that looks different.
fn distinct_facings(kind: Kind) -> List<Piece> {
  var seen = Set<List<Cell>>()
  facings = kind.family.lattice.facings().filter(facing => seen.add(shape_of(kind, facing)))
  facings.map(facing => Piece { kind, facing })
}

// Drops each place that would leave a cell beside it with no way to be covered, until there are no
// more to drop. None of those is in any filling. Most dead ends show up here, as a cell that's left
// with no place over it, which is returned.
pub fn prune(edit places: List<Place>, cell_count: Int) -> Int? {
  var over = List.filled(cell_count, List<Size>())
  for index, place in places {
    for cell in place.cells.iter() { over[cell].push(index) }
  }

  var counts = over.map(indexes => indexes.size)
  if counts.find(0) is some(cell) { return cell }

  // For each cell of each rim, how many of the places over it are known to be no help.
  var passed = places.map(place => List.filled(place.rim.size, 0))
  var is_kept = List.filled(places.size, true), is_settled = false
  while not is_settled {
    is_settled = true
    for index, place in places {
      if not is_kept[index] or has_room(place, places, is_kept, over, edit passed[index]) {
        continue
      }

      is_kept[index] = false
      is_settled = false
      for cell in place.cells.iter() {
        counts[cell] -= 1
        if counts[cell] == 0 { return cell }
      }
    }
  }

  before = replace(edit places, [])
  for index, place in take before {
    if is_kept[index] { places.push(place) }
  }

  none
}

// Whether each cell beside a place has a kept place over it that's clear of this one.
fn has_room(
  place: Place,
  places: [Place],
  is_kept: [Bool],
  over: [List<Size>],
  edit passed: List<Int>,
) -> Bool {
  for side, cell in place.rim {
    found = over[cell][passed[side]..].find_where(other => {
      is_kept[other] and not places[other].cells.has_any(place.cells)
    })

    passed[side] += (found else return false)
  }

  true
}
