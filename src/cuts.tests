import ./asking { all_cuts, ask, house, line_of, list_for, shop }
import ./stock { Mill }

const any_length = Stock.typical(:corrugated)

const square = Piece { side: :front, x: 760, y: 2000, length: 2150, left: 2150, right: 2150 }
const tall = Piece { side: :left, x: 1520, y: 0, length: 2760, left: 1756, right: 2760 }
const corner = Piece { side: :back, x: 0, y: 0, length: 1005, left: 0, right: 1005 }

const whole_part = Part { length: 2150, piece: square, offcut: none }
const paired_part = Part { length: 2761, piece: tall, offcut: corner }
const corner_part = Part { length: 1005, piece: corner, offcut: none }

const three: List<Sheet> = [
  Sheet { length: 2150, used: 2150, parts: [whole_part] },
  Sheet { length: 2761, used: 2761, parts: [paired_part] },
  Sheet { length: 1005, used: 1005, parts: [corner_part] },
]

test "a line gives a sheet's length, and each piece's face, place, length and cut" {
  expect page("a", three, any_length, 1, 1200) == """
    OK a
    cuts 1-3 of 3
    2150 front 760,2000 2150
    2761 left 1520,0 2760 1756/2760 + back 0,0 1005 0/1005
    1005 back 0,0 1005 0/1005

    """
}

test "a page ends at the last line that fits, and the next one carries on" {
  whole = page("a", three, any_length, 1, 1200)
  expect page("a", three, any_length, 1, whole.size) == whole
  expect page("a", three, any_length, 1, whole.size - 1).starts_with("OK a\ncuts 1-2 of 3\n")
  expect page("a", three, any_length, 3, 1200) == "OK a\ncuts 3-3 of 3\n1005 back 0,0 1005 0/1005\n"
}

test "with a mill, a line gives the ordered length and then each part, even if it's the only one" {
  stock = Stock { ..any_length, mill: Mill { shortest: 2000, step: 500 } }
  sheets = [
    Sheet { length: 4000, used: 3766, parts: [paired_part, corner_part] },
    Sheet { length: 2500, used: 2150, parts: [whole_part] },
  ]

  expect page("a", sheets, stock, 1, 1200) == """
    OK a
    cuts 1-2 of 2
    4000 = 2761 left 1520,0 2760 1756/2760 + back 0,0 1005 0/1005 | 1005 back 0,0 1005 0/1005
    2500 = 2150 front 760,2000 2150

    """
}

test "CUTS starts at any of the roof's sheets" {
  expect line_of(ask("CUTS a {house}"), "cuts") == "cuts 1-24 of 24"
  expect line_of(ask("CUTS a {house} from=24"), "cuts") == "cuts 24-24 of 24"
}

test "CUTS counts sheets, and not their parts" {
  fields = "shape=mono length=4000 width=500 pitch=0 overhang=0 shortest=3000 step=500"
  expect line_of(list_for(fields), "sheets") == "sheets 2x3000"
  expect all_cuts(fields) == [
    "3000 = 500 front 0,0 500 | 500 front 760,0 500 | 500 front 1520,0 500 | 500 front 2280,0 500",
    "3000 = 500 front 3040,0 500 | 500 front 3800,0 500",
  ]

  expect line_of(ask("CUTS a {fields} from=2"), "cuts") == "cuts 2-2 of 2"
  expect ask("CUTS a {fields} from=3") == "ERR a invalid from\n"
}

test "sheets come in the order that they were started" {
  lean_to = "shape=mono length=1400 width=3000 rise=400 overhang=300 profile=box"
  expect ask("CUTS a {lean_to} {shop}") == """
    OK a
    cuts 1-4 of 4
    2000 = 2000 front 0,0 2000
    2000 = 2000 front 1000,0 2000
    2000 = 1782 front 0,1850 1782
    2000 = 1782 front 1000,1850 1782

    """
}
