// A short way to write pieces down. In "boot L0@2,4 S3f@0,-1", the second boot is small, is given
// three turns and a flip, and has its origin at x = 0, y = -1.
import ./family { Family }
import ./lattice { Facing, Point, Turns }
import ./piece { Kind, Piece, Scale }

pub fn read_pieces(text: Str) -> List<Piece>? {
  var pieces = List<Piece>()
  var family: Family? = none
  for word in text.words() {
    if Family.from_name(word) is some(named) {
      family = named
    } else {
      pieces.push(try read_piece(word, try family))
    }
  }

  pieces
}

fn read_piece(word: Str, family: Family) -> Piece? {
  (shape, some(position)) = word.cut('@') else return none
  (x, some(y)) = position.cut(',') else return none
  ([letter, digit] | [letter, digit, 'f']) = shape.bytes else return none
  Piece {
    kind: Kind { family, scale: try scale_of(letter) },
    facing: Facing { turns: try Turns.of(try digit.to_digit(10)), is_flipped: shape.has('f') },
    at: Point { x: try x.to_int(), y: try y.to_int() },
  }
}

table scale_of(letter: u8) -> Scale? {
  'L'  => :large
  'M'  => :medium
  'S'  => :small
  else => none
}

expect read_pieces("boot S3f@0,-1") == [
  Piece {
    kind: Kind { family: :boot, scale: :small },
    facing: Facing { turns: 3, is_flipped: true },
    at: Point { x: 0, y: -1 },
  },
]

expect read_pieces(each("S3@0,0", "boot X3@0,0", "boot S7@0,0", "boot S3@0")) is none
