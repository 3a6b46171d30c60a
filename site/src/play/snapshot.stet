// A board as it's saved. It has no score, since that's counted again as the pieces are cut.
import json { Json }
import ../rules/board { Board }
import ../rules/family { Family }
import ../rules/lattice { Facing, Point, Turns }
import ../rules/piece { Kind, Piece, Scale }
import ../rules/puzzle { Puzzle }
import ../rules/tile { Tile }
import ./game { Game }

pub data Snapshot { tiles: List<SavedTile> }
Snapshot is Json

pub data SavedTile {
  family: Family,
  scale: Scale,
  turns: Turns,
  is_flipped: Bool,
  x: i32,
  y: i32,
  is_placed: Bool,
}

SavedTile is Json

pub fn key_for(name: Str) -> Text { "board.{name}" }

pub fn Snapshot.new(board: Board) -> Snapshot { Snapshot { tiles: board.listed().map(save) } }

// Ten times as far as a drag can go, and far short of where the sums on a position would overflow.
const max_position = 10_000_000

pub fn Snapshot.resume(self, puzzle: Puzzle) -> Game? {
  if @tiles.any(tile => max(Int(tile.x).abs(), Int(tile.y).abs()) > max_position) { return none }
  Game.resumed(puzzle, @tiles.map(load))
}

// The splits that a saved board took, if it can be resumed and is won.
pub fn Snapshot.score(self, puzzle: Puzzle) -> Int? {
  claim if result is some(splits) {
    puzzle.can_be_won_in(splits) and splits <= 5 * puzzle.solved.stock.size
  }

  // A win uses every piece, so most boards needn't be made again.
  if @tiles.any(tile => not tile.is_placed) { return none }
  (try @resume(puzzle)).score()
}

// Saved text may come from another version of the page, or have been changed by hand.
pub fn read(text: Str, puzzle: Puzzle) -> Snapshot? {
  saved = try json.try_decode<Snapshot>(text)
  if saved.resume(puzzle) is none { none } else { saved }
}

fn save(tile: Tile) -> SavedTile {
  claim load(result) == tile

  Piece { kind, facing, at } = tile.piece
  SavedTile {
    family: kind.family,
    scale: kind.scale,
    turns: facing.turns,
    is_flipped: facing.is_flipped,
    x: i32(at.x),
    y: i32(at.y),
    is_placed: tile.is_placed,
  }
}

fn load(saved: SavedTile) -> Tile {
  piece = Piece {
    kind: Kind { family: saved.family, scale: saved.scale },
    facing: Facing { turns: saved.turns, is_flipped: saved.is_flipped },
    at: Point { x: saved.x, y: saved.y },
  }

  Tile { piece, is_placed: saved.is_placed }
}
