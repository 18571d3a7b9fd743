const house = "length=8000 width=6000 pitch=30 overhang=600"

fn ask(text: Str) -> Text { answer(text) else "" }

fn line_of(text: Str, word: Str) -> Text {
  ask(text).lines().first_where(line => line.starts_with("{word} ")) else ""
}

// The eaves are 9,200 mm, which twelve sheets span with 30 mm to spare. The slope is 3,600 mm over
// the cosine of 30 degrees.
test "a gable roof's list" {
  expect ask("LIST a shape=gable {house}") == """
    OK a
    profile corrugated sheet=870 cover=760
    sheets 24x4157
    ridge 5x2000
    m2 roof=76.5 bought=86.8 waste=0.2

    """
}

test "a short truck splits each slope, with an end lap" {
  expect line_of("LIST a shape=gable {house} truck=3000", "sheets") == "sheets 24x2154 24x2153"
}

// Each hip is 5,500 mm and takes three pieces. The ridge between them is 2,000 mm.
test "ridge pieces cover the ridge and the hips, and fit on the truck" {
  expect line_of("LIST a shape=mono {house}", "ridge") == "ridge none"
  expect line_of("LIST a shape=hip {house}", "ridge") == "ridge 13x2000"
  expect line_of("LIST a shape=hip {house} endlap=300", "ridge") == "ridge 17x2000"
  expect line_of("LIST a shape=gable {house} cap=5000 truck=3000", "ridge") == "ridge 4x3000"
}

test "the largest building is planned, unless its sheets are tiny too" {
  store = "LIST a shape=hip length=100000 width=100000 pitch=20 overhang=3000"
  expect ask(store).starts_with("OK a\n")
  expect ask("{store} sheet=300 truck=1000") == "ERR a too-many-sheets\n"
}
