import ./asking { house, house_with, line_of, list_for }

expect Stock.typical(:corrugated).cover() == 760
expect Stock.typical(:box).cover() == 1000

test "a wider side lap costs whole ribs" {
  expect Stock { ..Stock.typical(:box), side_lap: 70 }.cover() == 1000
  expect Stock { ..Stock.typical(:box), side_lap: 71 }.cover() == 750
}

test "a sheet may cover just one rib" {
  expect Stock { ..Stock.typical(:corrugated), width: 500, rib: 400, side_lap: 100 }.cover() == 400
}

// Its eaves are 9,300 mm, so a cover of 760 takes a column more than one of 768 or 770.
test "a rib of 1, or of 20 or more, is used as it's given" {
  (rib, cover, sheets) = each((1, 770, "24x4157"), (20, 760, "26x4157"), (76, 760, "26x4157"))
  list = list_for(house_with("length=8100 rib={rib}"))
  expect line_of(list, "profile") == "profile corrugated sheet=870 cover={cover}"
  expect line_of(list, "sheets") == "sheets {sheets}"
}

test "the smallest laps are used as they're given" {
  list = list_for("shape=mono length=8000 width=7000 pitch=10 overhang=600 endlap=50 sidelap=20")
  expect line_of(list, "profile") == "profile corrugated sheet=870 cover=836"
  expect line_of(list, "sheets") == "sheets 11x4189 11x4188"
}

test "the longest sheet is the last step that both the mill and the truck allow" {
  (mill, truck, expected) = each(
    (Mill { shortest: 2000, step: 500, longest: 3000 }, 6000, 3000),
    (Mill { shortest: 2000, step: 500, longest: 3499 }, 6000, 3000),
    (Mill { shortest: 2000, step: 500, longest: 5000 }, 4499, 4000),
    (Mill { shortest: 2000, step: 500 }, 4500, 4500),
    (Mill { shortest: 1050, step: 100 }, 30_000, 29_950),
    (Mill { shortest: 6000, step: 500 }, 6000, 6000),
  )

  expect Stock { ..Stock.typical(:box), truck, mill }.longest_sheet() == expected
}

expect Stock { ..Stock.typical(:box), truck: 4499 }.longest_sheet() == 4499

test "the truck ends the sold lengths, even at the first" {
  (mill, expected) = each(
    ("shortest=2000 step=500 truck=4500", "sheets 24x4500"),
    ("shortest=2000 step=500 truck=4499", "sheets 24x2500 24x2000"),
    ("shortest=6000 step=500", "sheets 24x6000"),
  )

  expect line_of(list_for("{house} {mill}"), "sheets") == expected
}
