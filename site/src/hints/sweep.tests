import ../rules/piece { Kind }

// Places along a row of cells, each given by its first cell and the one after its last.
fn row(spans: [(Size, Size)]) -> List<Place> {
  spans.map(((from, to)) => {
    var cells = BitSet()
    _ = cells.add_range(from, to)
    Place { piece: Piece { kind: Kind { family: :chair, scale: :small } }, cells, rim: [] }
  })
}

test "a sweep that's cut short tries nothing later, even if it would cost no more positions" {
  places = row([(0, 1), (1, 2), (2, 4), (2, 3), (3, 4), (0, 4)])
  (limit, piece_count, is_complete) = each((3, 3, false), (4, 1, true))
  swept = sweep(places, [0, 1, 2, 3], [0, 1, 2, 3, 4, 5], :boat, limit)
  expect swept.fillings[0].size == piece_count and swept.is_complete == is_complete
}
