import ../rules/notation { read_pieces }
import ../rules/piece { Piece }

pub fn pieces(text: Str) -> List<Piece> { read_pieces(text) else panic("bad notation") }
