import ./roof { Roof }
import ./stock { Stock }

const house = "length=8000 width=6000 pitch=30 overhang=600"

fn ask(text: Str) -> Text { answer(text) else "" }

fn line_of(text: Str, word: Str) -> Text {
  ask(text).lines().first_where(line => line.starts_with("{word} ")) else ""
}

// The eaves are 9,200 mm, which twelve sheets span with 30 mm to spare. The slope is 3,600 mm over
// the cosine of 30 degrees.
test "a gable roof's list" {
  expect ask("LIST a shape=gable {house}") == """
    OK a
    profile corrugated sheet=870 cover=760
    sheets 24x4157
    ridge 5x2000
    m2 roof=76.5 bought=86.8 waste=0.2

    """
}

test "a short truck splits each slope, with an end lap" {
  expect line_of("LIST a shape=gable {house} truck=3000", "sheets") == "sheets 24x2154 24x2153"
}

// Each hip is 5,500 mm and takes three pieces. The ridge between them is 2,000 mm.
test "ridge pieces cover the ridge and the hips, and fit on the truck" {
  expect line_of("LIST a shape=mono {house}", "ridge") == "ridge none"
  expect line_of("LIST a shape=hip {house}", "ridge") == "ridge 13x2000"
  expect line_of("LIST a shape=hip {house} endlap=300", "ridge") == "ridge 17x2000"
  expect line_of("LIST a shape=gable {house} cap=5000 truck=3000", "ridge") == "ridge 4x3000"
}

test "the largest building is planned, unless its sheets are tiny too" {
  store = "LIST a shape=hip length=100000 width=100000 pitch=20 overhang=3000"
  expect ask(store).starts_with("OK a\n")
  expect ask("{store} sheet=300 truck=1000") == "ERR a too-many-sheets\n"
}

test "a short request gets grouped lengths, and a padded one gets them exactly" {
  text = "LIST a shape=hip length=9000 width=7000 pitch=30 overhang=600 turn=no"
  expect ask(text.pad_end(400)) == """
    OK a
    profile corrugated sheet=870 cover=760
    sheets 10x4735 4x4516 2x4204 2x3881 4x3638 2x3327 2x3003 4x2761 2x2449 2x2125 4x1883 2x1571 2x1248 4x1005 2x693 2x370
    ridge 17x2000
    m2 roof=96.6 bought=129.0 waste=18.5

    """

  // The pairs of 4204, 3327 and 2449 mm go up by 312, 311 and 312 mm.
  expect ask(text) == """
    OK a
    profile corrugated sheet=870 cover=760
    sheets 10x4735 6x4516 2x3881 6x3638 2x3003 6x2761 2x2125 4x1883 2x1571 2x1248 4x1005 2x693 2x370
    ridge 17x2000
    m2 roof=96.6 bought=130.7 waste=20.1
    grouped +1870

    """
}

test "a list that's too long for any datagram is grouped until it just fits" {
  hall =
    "LIST a shape=hip length=90000 width=70000 pitch=20 overhang=600 turn=no truck=30000 sheet=400"
  text = ask(hall.pad_end(1500))
  expect 1190 < text.size <= 1200 and text.contains("\ngrouped +")
}

test "each refusal is worded as README.md says" {
  (extra, reason) = each(
    ("truck=4m", "invalid truck"),
    ("pitch=30", "repeated pitch"),
    ("truk=4000", "unknown truk"),
    ("4000", "malformed"),
    ("rib=800", "no-cover"),
  )

  expect ask("LIST a shape=hip {house} {extra}") == "ERR a {reason}\n"
}

// These are padded, as README.md advises.
const bare_gable = "shape=gable length=8000 width=6000 pitch=30".pad_end(400)
const mono = "shape=mono length=8000 width=7000 pitch=10 overhang=600".pad_end(400)

test "an overhang in feet or centimeters is refused" {
  expect ask("{each("LIST", "CUTS")} a {bare_gable} overhang={each("1", "2", "60", "060", "99")}")
    == "ERR a invalid overhang\n"
}

test "a roof may have no overhang, or one of 100 mm" {
  expect line_of("LIST a {bare_gable} overhang=0", "sheets") == "sheets 22x3465"
  expect line_of("LIST a {bare_gable} overhang=100", "sheets") == "sheets 22x3580"
}

test "a lap in centimeters or corrugations is refused" {
  roof = "{each("LIST", "CUTS")} a {mono} {each("", "profile=box")}"
  expect ask("{roof} endlap={each(15, 49)}") == "ERR a invalid endlap\n"
  expect ask("{roof} sidelap={each(2, 19)}") == "ERR a invalid sidelap\n"
}

test "the smallest laps are used as they're given" {
  text = "LIST a {mono} endlap=50 sidelap=20"
  expect line_of(text, "profile") == "profile corrugated sheet=870 cover=836"
  expect line_of(text, "sheets") == "sheets 11x4189 11x4188"
}

test "an overhang is refused before a lap, and a side lap before the cover that it leaves" {
  expect ask("LIST a {bare_gable} overhang=60 endlap=15") == "ERR a invalid overhang\n"
  expect ask("LIST a {mono} sheet=300 rib=299 sidelap=10") == "ERR a invalid sidelap\n"
  expect ask("LIST a {mono} sheet=300 rib=299 sidelap=20") == "ERR a no-cover\n"
}

test "every overhang and lap in range gets its answer, and every other is refused by name" {
  roof = "{each("LIST", "CUTS")} a shape=mono length=500 width=500 pitch=10".pad_end(400)
  for n in -1..=3001 {
    for (name, others, is_in_range) in [
      ("overhang", "", n == 0 or 100 <= n <= 3000),
      ("endlap", "overhang=0", 50 <= n <= 500),
      ("sidelap", "overhang=0", 20 <= n <= 500),
    ] {
      (heading, _) = ask("{roof} {others} {name}={n}").cut('\n')
      expect (n, heading) == (n, if is_in_range { "OK a" } else { "ERR a invalid {name}" })
    }
  }
}

test "a request that's too short even for its refusal is told to pad" {
  expect ask("LIST a") == "ERR a pad\n"
  expect ask("LIST a ") == "ERR a missing shape\n"
}

test "CUTS starts at any of the roof's sheets, and at no other" {
  expect line_of("CUTS a shape=gable {house}".pad_end(400), "cuts") == "cuts 1-24 of 24"
  expect line_of("CUTS a shape=gable {house} from=24", "cuts") == "cuts 24-24 of 24"
  expect ask("CUTS a shape=gable {house} from={each("0", "25", "-1", "x")}")
    == "ERR a invalid from\n"
  expect ask("LIST a shape=gable {house} from=1") == "ERR a unknown from\n"
}

test "any roof and stock in range get an answer that fits, even without padding" (
  roof: Roof,
  stock: Stock,
) {
  set_time_limit(120s)
  verb = each("LIST", "CUTS")
  fields = [
    "shape={roof.shape.name} length={roof.length} width={roof.width} overhang={roof.overhang}",
    "pitch={roof.pitch / 10}.{roof.pitch % 10} profile={stock.profile.name} sheet={stock.width}",
    "rib={stock.rib} sidelap={stock.side_lap} turn={if stock.can_turn { "yes" } else { "no" }}",
    "endlap={stock.end_lap} truck={stock.truck} cap={stock.cap}",
  ]

  text = ask("{verb} a {fields.join(" ")}")
  if plan.places(roof, Stock { ..stock, mill: none }) > 10_000 {
    expect text == "ERR a too-many-sheets\n"
  } else {
    expect text.starts_with("OK a\n")
  }
}

test "even the shortest request for a roof has room for an answer" {
  walls = "length={each(500, 99_999)} width={each(500, 9_999, 99_999)}"
  text = "{each("LIST", "CUTS")} a shape=hip {walls} pitch={each(0, 9, 55)} overhang=0"
  expect ask(text).starts_with("OK a\n")
}

test "any bytes after a verb and an id get a reply that names the id" (rest: List<u8>) {
  text = answer(concat(["{each("LIST", "CUTS")} a ", rest])) else ""
  expect text.starts_with("ERR a ") or text.starts_with("OK a\n")
}

test "a roof is small up to 200 places, and medium up to 1,000" {
  (places, expected) = each(
    (200, Workload.small),
    (201, Workload.medium),
    (1000, Workload.medium),
    (1001, Workload.large),
  )

  // It has one course, and a column every 10 mm.
  lean_to = "shape=mono length={290 + 10 * places} width=500 pitch=0 overhang=0"
  expect workload("LIST a {lean_to} sheet=300 rib=10 sidelap=290") == expected
}
