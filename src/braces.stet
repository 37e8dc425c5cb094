// A tall brace is typed as one piece on each line that it covers.
import unicode

pub type Piece = plain | top | middle | bottom

// The rows from `start` up to `end`, which isn't included. It's hooked unless all its pieces are
// plain.
pub data Brace { start: Int, end: Int, is_hooked: Bool }

fn piece_of(c: Char) -> Piece? {
  match c {
    '}' | '{' => :plain
    '⎫' | '⎧' => :top
    '⎬' | '⎨' | '⎪' => :middle
    '⎭' | '⎩' => :bottom
    else => none
  }
}

pub fn points_left(piece: Str) -> Bool { piece.chars.any(c => c is '{' | '⎧' | '⎨' | '⎩') }

// Takes a piece off either end of the text, and returns it with the rest.
pub fn strip(text: Str) -> (Piece?, Str) {
  if text.chars.first() is some(first) and piece_of(first) is some(piece) {
    return (piece, unicode.trim(text[first.utf8_size()..]))
  }

  if text.chars.last() is some(last) and piece_of(last) is some(piece) {
    return (piece, unicode.trim(text[..text.size - last.utf8_size()]))
  }

  (none, text)
}

// Finds the braces in one column. A brace ends at its bottom piece, a row with no piece or a break.
pub fn find(pieces: [Piece?], follows_break: [Bool]) -> List<Brace> {
  var braces = List<Brace>()
  for row, piece in pieces {
    if piece is none { continue }
    if edit braces.last() is some(open)
        and open.end == row
        and not follows_break[row]
        and piece != :top
        and pieces[row - 1] != :bottom {
      open.end += 1
      if piece != :plain { open.is_hooked = true }
    } else {
      braces.push(Brace { start: row, end: row + 1, is_hooked: piece != :plain })
    }
  }

  braces
}
