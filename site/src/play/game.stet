// A puzzle being played: its board, the piece that's selected, and what can be undone.
// Below the type come what can be read of a game, running a command, the moves, and then hints.
import ../hints/hint { Hint }
import ../hints/question { Question }
import ../hints/supply { Supply }
import ../rules/board { Board }
import ../rules/lattice { Cell }
import ../rules/mat { Mat }
import ../rules/piece { Kind, Piece }
import ../rules/puzzle { Puzzle }
import ../rules/tile { Tile, is_alike }
import ./command { Arrow, Command }
import ./game_specs {
  has_new_step, has_no_stale_hint, is_done, is_in_play, is_kind_of, is_recorded, is_untouched,
  merges_only, moves_only, splits_only,
}
import ./grip { Grip }
import ./history { History }
import ./merging { has_partners, plan_merge }
import ./refusal { Refusal, can_split, can_start_over, refusal }

// What the latest command did, if the page has anything to say about it.
pub type Outcome = quiet | split(into: Kind) | merged(into: Kind, lifted: Int) | refused(Refusal)

pub type Game {
  pub readonly puzzle: Puzzle,
  pub readonly mat: Mat,
  pub readonly board: Board,
  pub readonly selected: Int? = none,
  pub readonly outcome: Outcome = :quiet,
  pub readonly grip: Grip? = none,
  pub readonly question: Question? = none,
  pub readonly history: History = History(),
}
  // The board is made from the puzzle's own starting pieces, and so is each that can be brought
  // back. None of them has a piece whose middle is off the mat, where it could be out of reach.
  claim is_in_play(@board, @puzzle, @mat)
  claim every board in @history.past { is_in_play(board, @puzzle, @mat) }
  claim every board in @history.future { is_in_play(board, @puzzle, @mat) }
  // What's selected or held is a tile on the board, and a held piece stays the kind that it was.
  claim if @selected is some(id) { @board.tiles.has(id) }
  claim if @grip is some(held) { is_kind_of(@board, held.tile, held.piece) }
  // Nothing swaps the puzzle for another.
  claim every method {
    identical(@puzzle, old @puzzle) and identical(@mat, old @mat)
  }

pub fn Game.new(puzzle: Puzzle) -> Game {
  claim identical(result.puzzle, puzzle) and result.board.splits == 0

  Game { puzzle, mat: Mat.around(puzzle.lattice, puzzle.target), board: puzzle.start() }
}

// A game that goes on from these tiles, if a player could have left them so.
pub fn Game.resumed(puzzle: Puzzle, tiles: [Tile]) -> Game? {
  claim if result is some(game) {
    identical(game.puzzle, puzzle) and game.board.listed() == tiles
  }

  mat = Mat.around(puzzle.lattice, puzzle.target)
  board = try puzzle.rebuild(tiles)
  if board.tiles.any((_, tile) => tile.is_placed and not mat.holds(tile.piece)) { return none }
  Game { puzzle, mat, board }
}

pub fn Game.selected_tile(self) -> Tile? { @board.tiles.get(try @selected) }

pub fn Game.score(self) -> Int? {
  claim (result is not none)
    == every cell: Cell { @board.layers_on(cell) == Int(@puzzle.target.has(cell)) }
  claim if result is some(splits) { splits == @board.splits }

  @puzzle.score(@board)
}

// The tile that shows on one of the tray's piles.
pub fn Game.top_of(self, kind: Kind) -> Int? {
  claim (result is none)
    == every _, tile in @board.tiles { tile.is_placed or tile.piece.kind != kind }
  claim if result is some(id) {
    @board.tiles.get(id) is some(tile) and not tile.is_placed and tile.piece.kind == kind
  }

  pile = @board.in_tray(kind)
  if @selected is some(id) and pile.has(id) { id } else { pile.first() }
}

// The target's cells that would be bare if this tile were lifted.
pub fn Game.room_for(self, id: Int) -> Set<Cell> {
  Set.of(@puzzle.coverage(@board.lifted(id)).bare)
}

pub fn Game.select(edit self, id: Int?) {
  @selected = if_present(@board, id)
  @outcome = :quiet
}

fn if_present(board: Board, id: Int?) -> Int? {
  if board.tiles.has(try id) { id } else { none }
}

pub fn Game.set_grip(edit self, grip: Grip?) {
  proved require if grip is some(held) { is_kind_of(@board, held.tile, held.piece) }

  @grip = grip
}

pub fn Game.run(edit self, command: Command) {
  spec is_obeyed = (old @grip)?.is_dragging != true and refusal(old self, command) is none
  claim if is_obeyed { is_done(command, old self, self) } else { is_untouched(old self, self) }
  claim command is :undo | :redo or is_recorded(old self, self)
  claim if command == :hint { is_untouched(old self, self) }
  claim if has_no_stale_hint(old self) { has_no_stale_hint(self) }

  // Nothing can change under a piece that's in the air, but Escape lets go of it.
  if edit @grip is some(held) and held.is_dragging and command != :deselect {
    held.run_in_air(command)
    return
  }

  @grip = none

  // Start over clears a hint even if it's refused, when there's nothing else to clear.
  if command == :start_over { @question = none }
  if refusal(self, command) is some(why) { @outcome = :refused(why) } else { @obey(command) }
}

fn Game.obey(edit self, command: Command) {
  proved require @grip is none and refusal(self, command) is none
  proved require if command == :start_over { can_start_over(@board) }
  claim is_done(command, old self, self)
  claim command is :undo | :redo or is_recorded(old self, self)
  claim has_no_stale_hint(self)

  @outcome = :quiet
  match command {
    :undo => @history.undo(edit @board)
    :redo => @history.redo(edit @board)
    :start_over => @start_over()
    :select_next => @select_next()
    :deselect => @selected = none
    :hint => @ask_for_hint()
    :turn | :turn_back | :flip | :split | :merge | :place | :put_back | :left | :right | :up
      | :down => @run_on_tile(@selected else ruled_out(), command)
  }

  @selected = if_present(@board, @selected)
  @drop_stale_hint()
}

fn Game.start_over(edit self) {
  proved require @grip is none

  @selected = none
  @history.record(replace(edit @board, @puzzle.start()))
}

fn Game.select_next(edit self) {
  ids = @board.ids_where(_ => true)
  after = @selected else -1
  @selected = ids.first_where(id => id > after) else ids[0]
}

fn Game.run_on_tile(edit self, id: Int, command: Command) {
  proved require @grip is none
  proved require command is not (:undo | :redo | :start_over | :select_next | :deselect | :hint)
  proved require if command == :split { can_split(@board, id) }
  proved require if command == :merge { has_partners(@board, id) }
  claim match command {
    :split => splits_only(id, old @board, @board)
    :merge => merges_only(id, old @board, @board)
    else => moves_only(id, old @board, @board)
  }

  claim is_recorded(old self, self)

  tile = @board.tile(id)
  match command {
    :turn => @reface(id, tile.piece.turned(1))
    :turn_back => @reface(id, tile.piece.turned(-1))
    :flip => @reface(id, tile.piece.flipped())
    :split => @split(id)
    :merge => @merge(id)
    :put_back => @put_back(id, tile.piece)
    :place => if not tile.is_placed { @lay_in_middle(id) }
    :left => @nudge(id, :left)
    :right => @nudge(id, :right)
    :up => @nudge(id, :up)
    :down => @nudge(id, :down)
    :undo | :redo | :start_over | :select_next | :deselect | :hint => ruled_out()
  }
}

// An arrow brings a piece from the tray as Place does, and never takes one off the mat.
fn Game.nudge(edit self, id: Int, arrow: Arrow) {
  claim moves_only(id, old @board, @board) and is_recorded(old self, self)

  tile = @board.tile(id)
  if not tile.is_placed { return @lay_in_middle(id) }
  moved = tile.piece.moved(arrow.step_for(tile.piece))
  if @mat.holds(moved) { @lay(id, moved) }
}

fn Game.lay_in_middle(edit self, id: Int) {
  @lay(id, @board.tile(id).piece.centered_on(@mat.lattice.point_near(@mat.center)))
}

// Puts a tile on the mat, or in the tray if that place is off the mat.
pub fn Game.lay(edit self, id: Int, piece: Piece) {
  proved require is_kind_of(@board, id, piece)
  claim is_alike(@board.tiles[id], Tile { piece, is_placed: @mat.holds(piece) })
  claim moves_only(id, old @board, @board) and is_recorded(old self, self)
  claim has_no_stale_hint(self)

  if @mat.holds(piece) {
    @arrange(id, Tile { piece, is_placed: true })
  } else {
    @put_back(id, piece)
  }

  @drop_stale_hint()
}

// The tile takes the piece's facing, but not the place where it was let go.
fn Game.put_back(edit self, id: Int, piece: Piece) {
  proved require is_kind_of(@board, id, piece)

  @arrange(id, Tile { piece: piece.centered_on(@board.tile(id).piece.pivot()) })
}

fn Game.reface(edit self, id: Int, piece: Piece) {
  proved require is_kind_of(@board, id, piece) and piece.pivot() == @board.tiles[id].piece.pivot()
  claim moves_only(id, old @board, @board) and is_recorded(old self, self)

  @arrange(id, Tile { ..@board.tile(id), piece })
}

fn Game.arrange(edit self, id: Int, place: Tile) {
  proved require is_kind_of(@board, id, place.piece)
  proved require not place.is_placed or @mat.holds(place.piece)
  proved require place.is_placed or place.piece.pivot() == @board.tiles[id].piece.pivot()
  claim is_alike(@board.tiles[id], place)
  claim moves_only(id, old @board, @board) and is_recorded(old self, self)

  @outcome = :quiet
  if @board.tile(id).looks_like(place) { return }
  @history.record(@board)
  @board.arrange(id, place)
}

fn Game.split(edit self, id: Int) {
  proved require @grip is none and can_split(@board, id)
  claim splits_only(id, old @board, @board)
  claim has_new_step(old self, self)

  @history.record(@board)
  ids = @board.split(id) else ruled_out()
  prove is_in_play(old @board, @puzzle, @mat)
  prove every other, tile in @board.tiles { ids.has(other) or old @board.tiles.get(other) == tile }
  prove every other, tile in @board.tiles {
    ids.has(other) or not tile.is_placed or @mat.holds(tile.piece)
  }

  // A piece that hangs over the edge may have quarters that would be out of reach.
  for done, part in ids {
    invariant every other, tile in @board.tiles {
      not tile.is_placed or ids[done..].has(other) or @mat.holds(tile.piece)
    }

    invariant splits_only(id, old @board, @board)

    spec before = @board
    piece = @board.tile(part).piece
    if not @mat.holds(piece) { @board.arrange(part, Tile { piece }) }
    prove not @board.tiles[part].is_placed or @mat.holds(@board.tiles[part].piece)
    prove every other, tile in @board.tiles { other == part or before.tiles.get(other) == tile }
    prove every other: Int {
      ids[done..].has(other) == (other == part or ids[done + 1..].has(other))
    }
  }

  @selected = ids[0]
  @outcome = :split(@board.tile(ids[0]).kind())
}

fn Game.merge(edit self, id: Int) {
  proved require @grip is none and has_partners(@board, id)
  claim merges_only(id, old @board, @board)
  claim has_new_step(old self, self)

  // The merge that's made is the one that was planned, and its result is selected.
  claim plan_merge(old @board, id) is some(plan)
    and @selected_tile() == Tile {
      piece: plan.result.piece,
      is_placed: plan.result.is_placed and @mat.holds(plan.result.piece),
    }
    and every part in plan.ids { not @board.tiles.has(part) }

  merger = plan_merge(@board, id) else ruled_out()
  on_mat = merger.ids.count(part => @board.tile(part).is_placed)

  // Four that hang over the edge may make one that would be out of reach.
  piece = merger.result.piece
  is_placed = merger.result.is_placed and @mat.holds(piece)
  @history.record(@board)
  @selected = @board.merge(merger.ids, Tile { piece, is_placed })

  // The new tile is the one that was planned, and every other was there before.
  prove @selected is some(joined) and @board.tiles.get(joined) == Tile { piece, is_placed }
  prove every other, tile in @board.tiles {
    other == @selected or old @board.tiles.get(other) == tile
  }

  prove is_in_play(old @board, @puzzle, @mat)

  @outcome = :merged(piece.kind, if is_placed { 0 } else { on_mat })
}

pub fn Game.hint(self) -> Hint? { (try @question).answer }

pub fn Game.marked_pile(self) -> Supply? { (try @question).supply_on(@board) }

// The board that a hint has been asked for, until it's answered.
pub fn Game.unanswered(self) -> Board? {
  asked = try @question
  if asked.answer is none { asked.board } else { none }
}

// Asking again on the same board keeps the answer, or the wait for it.
fn Game.ask_for_hint(edit self) {
  if @question?.board != @board { @question = Question { board: @board } }
}

// Shows the hint that was worked out for a board, unless the game has moved on.
pub fn Game.answer(edit self, board: Board, hint: Hint) {
  claim is_untouched(old self, self)
  claim board == @board or identical(self, old self)
  claim if has_no_stale_hint(old self) { has_no_stale_hint(self) }

  if @unanswered() != board or @board != board { return }
  @question = Question { board, answer: hint }
  @outcome = :quiet
}

// Every change to the board ends with this. hints/question.stet says how long a hint lasts.
fn Game.drop_stale_hint(edit self) {
  claim has_no_stale_hint(self)
  claim identical(self, Game { ..old self, question: @question })

  if @question?.stands_on(@board) == false { @question = none }
}

// Each caller has to prove that it can't get here.
fn ruled_out() -> never {
  proved require false

  panic("a command that should have been refused")
}
