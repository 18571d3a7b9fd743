// Pairs pieces into parts, so that angled offcuts are used.
import ./cover { has_steel }
import ./layout { Piece }
import ./stock { Stock }

// A length of steel with square ends, which gives one piece or a pair.
//
// `piece` is measured from one end of the part. `offcut` is measured from the other end, once
// what's left has been turned half a circle with its painted side still up. A piece can't be
// placed in any other way, so none is ever flipped over.
pub data Part { length: Int, piece: Piece, offcut: Piece? }

// Whether two pieces can be cut from opposite ends of `length` of steel, or more, without sharing
// any. Half a turn swaps both the ends and the edges, where a flip would swap only one of those.
pub spec fn fit_end_to_end(piece: Piece, offcut: Piece, stock: Stock, length: Int) -> Bool {
  every across: Int, up: Int, down: Int {
    if has_steel(piece, stock, across, up)
        and has_steel(offcut, stock, stock.width - across, down) {
      up + down <= length
    }
  }
}

// Some sheet is long enough for the part, and its pieces can really be cut from it.
pub spec fn is_usable_part(part: Part, stock: Stock) -> Bool {
  1 <= part.piece.length <= part.length <= stock.longest_sheet()
    and if part.offcut is some(offcut) {
      stock.can_turn
        and offcut.length <= part.length
        and fit_end_to_end(part.piece, offcut, stock, part.length)
    }
}

pub spec fn times_in_parts(parts: [Part], piece: Piece) -> Int {
  parts.count(part => part.piece == piece) + parts.count(part => part.offcut == piece)
}

// Each angled piece, from the longest down, shares a part with the one that saves the most steel.
pub fn pair_up(pieces: [Piece], stock: Stock) -> List<Part> {
  proved require every piece in pieces { 1 <= piece.length <= stock.longest_sheet() }

  claim every part in result { is_usable_part(part, stock) }
  claim every piece: Piece { times_in_parts(result, piece) == pieces.count_of(piece) }

  // Square pieces are taken first, so that the search for a partner never has to pass over them.
  var waiting = pieces.sorted_by(piece => (piece.is_square(), piece.length)), parts = List<Part>()
  while waiting.pop() is some(piece) {
    invariant every other in waiting { 1 <= other.length <= stock.longest_sheet() }
    invariant every part in parts { is_usable_part(part, stock) }
    invariant every other: Piece {
      times_in_parts(parts, other) + waiting.count_of(other) == pieces.count_of(other)
    }

    if best_partner(piece, waiting, stock) is some(at) {
      offcut = waiting.remove(at)
      length = shared_length(piece, offcut)
      proof edges_decide(piece, offcut, stock, length)
      parts.push(Part { length, piece, offcut })
    } else {
      parts.push(Part { length: piece.length, piece, offcut: none })
    }
  }

  parts
}

// Of equal savings it takes the first, which is the shortest, and so leaves the longer pieces to
// partners that have room for them.
fn best_partner(piece: Piece, others: [Piece], stock: Stock) -> Int? {
  claim if result is some(at) {
    stock.can_turn
      and 0 <= at < others.size
      and shared_length(piece, others[at]) <= stock.longest_sheet()
  }

  if piece.is_square() or not stock.can_turn { return none }
  longest = stock.longest_sheet()
  var best: Int? = none, best_saving = 0
  for at, other in others {
    length = shared_length(piece, other)
    saving = piece.length + other.length - length
    if length <= longest and saving > best_saving {
      best = at
      best_saving = saving
    }
  }

  best
}

// The turn puts the offcut's right edge in line with the piece's left one. So two pieces for hips
// that lean the same way save steel, and two for hips that mirror each other don't.
fn shared_length(piece: Piece, offcut: Piece) -> Int {
  max(max(piece.length, offcut.length), max(piece.left + offcut.right, piece.right + offcut.left))
}

// Two straight cuts that don't cross at either edge of a sheet don't cross in between.
proof fn edges_decide(piece: Piece, offcut: Piece, stock: Stock, length: Int) {
  require piece.left + offcut.right <= length, piece.right + offcut.left <= length

  claim fit_end_to_end(piece, offcut, stock, length)
}
