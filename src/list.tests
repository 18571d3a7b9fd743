import ./asking { ask, ask_as_is, house, house_with, line_of, list_for }

// The length of each sheet on a list.
fn lengths_on(list: Str) -> List<Int> {
  line_of(list, "sheets").words().list()[1..].flat_map(lot => {
    [count, length] = lot.split('x').filter_map(number => number.to_int())[..] else panic("a lot")
    List.filled(count, length)
  })
}

// What a list says

// The eaves are 9,200 mm, which twelve sheets span with 30 mm to spare. The slope is 3,600 mm over
// the cosine of 30 degrees.
test "a gable roof's list" {
  expect list_for(house) == """
    OK a
    profile corrugated sheet=870 cover=760
    sheets 24x4157
    ridge 5x2000
    m2 roof=76.5 bought=86.8 waste=0.2

    """
}

test "a square hip roof's sheets" {
  expect line_of(list_for(house_with("shape=hip length=6000")), "sheets")
    == "sheets 2x5093 10x4516 4x4216 2x3338 2x416"
}

test "a hip roof's sheets and areas, in a box profile that can be turned" {
  list = list_for(house_with("shape=hip profile=box turn=yes"))
  expect line_of(list, "sheets") == "sheets 6x5001 8x4701 2x4157 1x1537 2x231"
  expect line_of(list, "m2") == "m2 roof=76.5 bought=83.4 waste=1.6"
}

test "sheets are rounded up to a mill's steps, and all of that steel is counted" {
  expect list_for("{house} shortest=1000 step=100") == """
    OK a
    profile corrugated sheet=870 cover=760
    sheets 24x4200
    ridge 5x2000
    m2 roof=76.5 bought=87.7 waste=1.1

    """
}

test "a wall that could be centimeters gets its list, whose area shows the slip" {
  (width, sheets, area) = each((6000, "26x4157", "77.3"), (600, "26x1040", "19.3"))
  list = list_for(house_with("length=8100 width={width}"))
  expect line_of(list, "sheets") == "sheets {sheets}"
  expect line_of(list, "m2").starts_with("m2 roof={area} ")
}

// Grouping

test "a short request gets grouped lengths, and a padded one gets them exactly" {
  request = "LIST a shape=hip length=9000 width=7000 pitch=30 overhang=600 turn=no"
  expect ask(request) == """
    OK a
    profile corrugated sheet=870 cover=760
    sheets 10x4735 4x4516 2x4204 2x3881 4x3638 2x3327 2x3003 4x2761 2x2449 2x2125 4x1883 2x1571 2x1248 4x1005 2x693 2x370
    ridge 17x2000
    m2 roof=96.6 bought=129.0 waste=18.5

    """

  // The pairs of 4204, 3327 and 2449 mm go up by 312, 311 and 312 mm.
  expect ask_as_is(request) == """
    OK a
    profile corrugated sheet=870 cover=760
    sheets 10x4735 6x4516 2x3881 6x3638 2x3003 6x2761 2x2125 4x1883 2x1571 2x1248 4x1005 2x693 2x370
    ridge 17x2000
    m2 roof=96.6 bought=130.7 waste=20.1
    grouped +1870

    """
}

test "a list that's too long for any datagram is grouped until it just fits" {
  hall = "shape=hip length=90000 width=70000 pitch=20 overhang=600 turn=no truck=30000 sheet=400"
  list = ask_as_is("LIST a {hall}".pad_end(1500))
  expect 1190 < list.size <= 1200 and list.contains("\ngrouped +")
}

test "a mill's list is grouped into sold lengths, and only the grouping is counted as that" {
  hall = "shape=hip length=41300 width=30000 pitch=25 overhang=600 profile=box"
  request = "LIST a {hall} shortest=1000 step=10"
  exact = lengths_on(ask(request))
  expect exact.size == 312 and exact.count(length => length == 5840) == 200
  expect line_of(ask(request), "grouped") == ""

  grouped = lengths_on(ask_as_is(request))
  expect grouped.size == 312 and grouped.all(length => 1000 <= length <= 6000 and length % 10 == 0)
  expect line_of(ask_as_is(request), "grouped") == "grouped +{grouped.sum() - exact.sum()}"
}

test "grouping leaves room for the pitch line" {
  request = "LIST a shape=hip length=9000 width=7000 rise=2020 overhang=600 turn=no"
  exact = ask(request)
  for size in request.size..=100 {
    list = ask_as_is(request.pad_end(size))
    expect list.lines()[2] == "pitch 30.0" and list.size <= 3 * size
    expect if exact.size <= 3 * size { list == exact } else { list.contains("\ngrouped +") }
  }
}
