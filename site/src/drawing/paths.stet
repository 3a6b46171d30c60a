// SVG path data for the game's shapes.
import ../rules/lattice { Cell, Lattice, Point, Spot, points }
import ../rules/mat { Mat }
import ../rules/piece { Piece }

pub fn view_box(mat: Mat) -> Text {
  "{pair(mat.spot_at(0.0, 0.0))} {pair(Spot { x: mat.side, y: mat.side })}"
}

fn pair(spot: Spot) -> Text { "{rounded(spot.x)},{rounded(spot.y)}" }

fn rounded(number: F64) -> F64 { (number * 1000.0).round() / 1000.0 }

fn polygon(lattice: Lattice, corners: [Point]) -> Text {
  "M{corners.map(corner => pair(lattice.spot(corner))).join(" ")}Z"
}

pub fn outline(piece: Piece) -> Text { polygon(piece.lattice(), piece.outline()) }

// The lines along which a piece would split.
pub fn seams(piece: Piece) -> Text {
  quarters = piece.quarters() else return ""
  quarters.map(outline).join("")
}

// The edge of a set of cells, with a loop for each island and each hole.
pub fn region(lattice: Lattice, cells: [Cell]) -> Text {
  var exits = Map<Point, List<Point>>()
  for (from, to) in border(lattice, cells) { exits.get_or_insert(from, []).push(to) }

  var path = ""
  for start in exits.keys() {
    var corners = List<Point>(), at = start
    while exits.get_or_insert(at, []).pop() is some(next) {
      corners.push(at)
      at = next
    }

    if not corners.is_empty() { path.add(polygon(lattice, corners)) }
  }

  path
}

// Two neighbors go along their shared side in opposite directions, so those sides cancel out.
fn border(lattice: Lattice, cells: [Cell]) -> Set<(Point, Point)> {
  var sides = Set<(Point, Point)>()
  for cell in cells {
    corners = lattice.corners(cell)
    for i, from in corners {
      to = corners[(i + 1) % corners.size]
      if not sides.swap_remove((to, from)) { sides.add((from, to)) }
    }
  }

  sides
}

// The lattice's lines, which run past the edges of the mat.
pub fn grid(mat: Mat) -> Text {
  middle = mat.lattice.point_near(mat.center)
  reach = mat.side.ceil().to_int_clamped(0, 1000)
  var path = ""
  for along in points([(1, 0), (0, 1), (-1, 1)])[..mat.lattice.turns / 2] {
    for offset in -reach..=reach {
      through = middle.plus(if along.y == 0 { Point { y: offset } } else { Point { x: offset } })
      ends = [through.minus(along.times(reach)), through.plus(along.times(reach))]
      path.add(polygon(mat.lattice, ends))
    }
  }

  path
}
