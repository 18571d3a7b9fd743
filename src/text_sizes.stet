// The most bytes that each part of a reply can take. Only claims use this. The sizes are loose,
// since they allow for the widest Int everywhere, but they're enough to show that padding always
// works.
import ./stock { Stock }

const number = "-9223372036854775808".size

// LIST

pub const max_lot_size = number + "x".size + number
pub const max_area_size = number + ".".size

// A list that's been grouped into a single length, without its id.
pub const max_one_lot_list_size = "OK \n".size
  + ("profile corrugated sheet= cover=\n".size + 2 * number)
  + ("pitch .\n".size + 2 * number)
  + ("sheets \n".size + max_lot_size)
  + ("ridge \n".size + max_lot_size)
  + ("m2 roof= bought= waste=\n".size + 3 * max_area_size)
  + ("grouped +\n".size + number)

// CUTS

// A piece is written as in `front 0,0 1005 0/1005`.
const max_piece_size = "front ,  /".size + 5 * number

// Its length, and a pair of pieces.
pub const max_part_size = number + " ".size + max_piece_size + " + ".size + max_piece_size

// The sheet's length, and then its parts.
pub spec fn max_line_size(parts: Int) -> Int {
  number + " = ".size + parts * max_part_size + (parts - 1) * " | ".size + "\n".size
}

// Without its id.
const max_heading_size = "OK \ncuts - of \n".size + 3 * number

// Any answer can be made to fit in this many bytes, by grouping a list or by giving a single line.
// Even with the longest id, it's under the 1,200 that a padded request has.
pub spec fn room_that_is_enough(id: [u8], stock: Stock) -> Int {
  most_parts = if stock.mill is none { 1 } else { 4 }
  id.size + max(max_one_lot_list_size, max_heading_size + max_line_size(most_parts))
}
