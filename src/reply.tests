import ./roof { Building, Roof }
import ./stock { Stock }
import ./workload

const house = "length=8000 width=6000 pitch=30 overhang=600"

fn ask(text: Str) -> Text { answer(text) else "" }

fn line_of(text: Str, word: Str) -> Text {
  ask(text).lines().first_where(line => line.starts_with("{word} ")) else ""
}

// The eaves are 9,200 mm, which twelve sheets span with 30 mm to spare. The slope is 3,600 mm over
// the cosine of 30 degrees.
test "a gable roof's list" {
  expect ask("LIST a shape=gable {house}") == """
    OK a
    profile corrugated sheet=870 cover=760
    sheets 24x4157
    ridge 5x2000
    m2 roof=76.5 bought=86.8 waste=0.2

    """
}

test "a short truck splits each slope, with an end lap" {
  expect line_of("LIST a shape=gable {house} truck=3000", "sheets") == "sheets 24x2154 24x2153"
}

// Each hip is 5,500 mm and takes three pieces. The ridge between them is 2,000 mm.
test "ridge pieces cover the ridge and the hips, and fit on the truck" {
  expect line_of("LIST a shape=mono {house}", "ridge") == "ridge none"
  expect line_of("LIST a shape=hip {house}", "ridge") == "ridge 13x2000"
  expect line_of("LIST a shape=hip {house} endlap=300", "ridge") == "ridge 17x2000"
  expect line_of("LIST a shape=gable {house} cap=5000 truck=3000", "ridge") == "ridge 4x3000"
}

test "a short request gets grouped lengths, and a padded one gets them exactly" {
  text = "LIST a shape=hip length=9000 width=7000 pitch=30 overhang=600 turn=no"
  expect ask(text.pad_end(400)) == """
    OK a
    profile corrugated sheet=870 cover=760
    sheets 10x4735 4x4516 2x4204 2x3881 4x3638 2x3327 2x3003 4x2761 2x2449 2x2125 4x1883 2x1571 2x1248 4x1005 2x693 2x370
    ridge 17x2000
    m2 roof=96.6 bought=129.0 waste=18.5

    """

  // The pairs of 4204, 3327 and 2449 mm go up by 312, 311 and 312 mm.
  expect ask(text) == """
    OK a
    profile corrugated sheet=870 cover=760
    sheets 10x4735 6x4516 2x3881 6x3638 2x3003 6x2761 2x2125 4x1883 2x1571 2x1248 4x1005 2x693 2x370
    ridge 17x2000
    m2 roof=96.6 bought=130.7 waste=20.1
    grouped +1870

    """
}

test "a list that's too long for any datagram is grouped until it just fits" {
  hall =
    "LIST a shape=hip length=90000 width=70000 pitch=20 overhang=600 turn=no truck=30000 sheet=400"
  text = ask(hall.pad_end(1500))
  expect 1190 < text.size <= 1200 and text.contains("\ngrouped +")
}

// These are padded, as README.md advises.
const bare_gable = "shape=gable length=8000 width=6000 pitch=30".pad_end(400)
const mono = "shape=mono length=8000 width=7000 pitch=10 overhang=600".pad_end(400)

test "a roof may have no overhang, or one of 100 mm" {
  expect line_of("LIST a {bare_gable} overhang=0", "sheets") == "sheets 22x3465"
  expect line_of("LIST a {bare_gable} overhang=100", "sheets") == "sheets 22x3580"
}

test "the smallest laps are used as they're given" {
  text = "LIST a {mono} endlap=50 sidelap=20"
  expect line_of(text, "profile") == "profile corrugated sheet=870 cover=836"
  expect line_of(text, "sheets") == "sheets 11x4189 11x4188"
}

// Its eaves are 9,300 mm, so a cover of 760 takes a column more than one of 768 or 770.
const longer_gable = "shape=gable length=8100 width=6000 pitch=30 overhang=600".pad_end(400)

test "a rib of 1, or of 20 or more, is used as it's given" {
  (rib, cover, sheets) = each((1, 770, "24x4157"), (20, 760, "26x4157"), (76, 760, "26x4157"))
  text = "LIST a {longer_gable} rib={rib}"
  expect line_of(text, "profile") == "profile corrugated sheet=870 cover={cover}"
  expect line_of(text, "sheets") == "sheets {sheets}"
}

test "a wall that could be centimeters gets its list, whose area shows the slip" {
  (width, sheets, area) = each((6000, "26x4157", "77.3"), (600, "26x1040", "19.3"))
  text = "LIST a {longer_gable.replace("width=6000", "width={width}")}"
  expect line_of(text, "sheets") == "sheets {sheets}"
  expect line_of(text, "m2").starts_with("m2 roof={area} ")
}

test "an id with a hyphen or an underscore gets no reply" {
  expect answer("LIST {each("a-1", "a_1")} {longer_gable}") is none
}

test "CUTS starts at any of the roof's sheets" {
  expect line_of("CUTS a shape=gable {house}".pad_end(400), "cuts") == "cuts 1-24 of 24"
  expect line_of("CUTS a shape=gable {house} from=24", "cuts") == "cuts 24-24 of 24"
}

test "any roof and stock in range get an answer that fits, even without padding" (
  roof: Roof,
  stock: Stock,
) {
  set_time_limit(120s)
  verb = each("LIST", "CUTS")
  Building { shape, length, width } = roof.building
  fields = [
    "shape={shape.name} length={length} width={width} overhang={roof.overhang}",
    "pitch={roof.pitch / 10}.{roof.pitch % 10} profile={stock.profile.name} sheet={stock.width}",
    "rib={stock.rib} sidelap={stock.side_lap} turn={if stock.can_turn { "yes" } else { "no" }}",
    "endlap={stock.end_lap} truck={stock.truck} cap={stock.cap}",
    stock.mill.map(mill => "shortest={mill.shortest} step={mill.step} longest={mill.longest}")
      else "",
  ]

  text = ask("{verb} a {fields.join(" ")}")
  if plan.places(roof, stock) > 10_000 {
    expect text == "ERR a too-many-sheets\n"
  } else {
    expect text.starts_with("OK a\n")
  }
}

test "even the shortest request for a roof has room for an answer" {
  walls = "length={each(500, 99_999)} width={each(500, 9_999, 99_999)}"
  slope = each("pitch=0", "pitch=9", "pitch=55", "rise=0", "rise=900")
  text = "{each("LIST", "CUTS")} a shape=hip {walls} {slope} overhang=0"
  expect ask(text).starts_with("OK a\n")
}

test "any bytes after a verb and an id get a reply that names the id" (rest: List<u8>) {
  text = answer(concat(["{each("LIST", "CUTS")} a ", rest])) else ""
  expect text.starts_with("ERR a ") or text.starts_with("OK a\n")
}

const shop = "shortest=2000 step=500 longest=3000"

fn padded(text: Str) -> Text { text.pad_end(400) }

// The lines for a roof's sheets, from every page of CUTS.
fn all_cuts(fields: Str) -> List<Text> {
  var lines = List<Text>()
  loop {
    page = ask(padded("CUTS a {fields} from={lines.size + 1}"))
    if page == "ERR a invalid from\n" { return lines }
    expect page.starts_with("OK a\ncuts {lines.size + 1}-")
    for line in page.lines()[2..] { lines.push(line) }
  }
}

test "sheets are rounded up to a mill's steps, and all of that steel is counted" {
  expect ask(padded("LIST a shape=gable {house} shortest=1000 step=100")) == """
    OK a
    profile corrugated sheet=870 cover=760
    sheets 24x4200
    ridge 5x2000
    m2 roof=76.5 bought=87.7 waste=1.1

    """
}

test "a hip house's two short parts join longer ones" {
  fields = "shape=hip {house} shortest=1000 step=100"
  expect line_of(padded("LIST a {fields}"), "sheets") == "sheets 1x5500 1x5200 7x4800 9x4600 4x4200"

  shared = all_cuts(fields).filter(line => line.contains(" | "))
  expect shared.size == 2
  expect shared[0].starts_with("5200 = 4770 ") and shared[0].contains(" | 416 ")
  expect shared[1].starts_with("5500 = 4516 ") and shared[1].contains(" | 970 ")
}

test "a shop's lengths split a slope, and a longest that's between two steps changes nothing" {
  fields = "shape=gable {house} {shop}"
  list = padded("LIST a {fields}")
  expect line_of(list, "sheets") == "sheets 24x2500 24x2000"
  expect line_of(list, "m2") == "m2 roof=76.5 bought=94.0 waste=4.3"

  lines = all_cuts(fields)
  expect lines.size == 48
  expect lines.has("2500 = 2500 front 0,0 2500") and lines.has("2000 = 1807 front 0,2350 1807")

  expect ask(list.replace("3000", "3499")) == ask(list)
  expect all_cuts(fields.replace("3000", "3499")) == lines
}

test "the truck ends the sold lengths, even at the first" {
  (mill, expected) = each(
    ("shortest=2000 step=500 truck=4500", "sheets 24x4500"),
    ("shortest=2000 step=500 truck=4499", "sheets 24x2500 24x2000"),
    ("shortest=6000 step=500", "sheets 24x6000"),
  )

  expect line_of(padded("LIST a shape=gable {house} {mill}"), "sheets") == expected
}

test "a long slope's courses differ by a step at most" {
  expect ask(padded("CUTS a shape=mono length=800 width=7600 pitch=0 overhang=0 {shop}")) == """
    OK a
    cuts 1-3 of 3
    3000 = 3000 front 0,0 3000
    2500 = 2500 front 0,2850 2500
    2500 = 2400 front 0,5200 2400

    """
}

test "the fewest courses come first, even where shorter sheets would take less steel" {
  barn = "shape=gable length=10300 width=3700 rise=1100 overhang=300 shortest=2000 step=500"
  (longest, sheets, bought) = each((3000, "30x3000", "78.3"), (2500, "40x2000", "69.6"))
  text = padded("LIST a {barn} longest={longest}")
  expect line_of(text, "sheets") == "sheets {sheets}"
  expect line_of(text, "m2").contains(" bought={bought} ")
}

test "parts share a sheet even if they can't be turned" {
  gable = "shape=gable length=8000 width=4200 pitch=30 overhang=600 profile=box {shop}"
  expect line_of(padded("LIST a {gable}"), "sheets") == "sheets 10x3000 20x2000"

  longest = all_cuts(gable).filter(line => line.starts_with("3000 = "))
  expect longest.size == 10
  expect longest.all(line => line.starts_with("3000 = 1268 ") and line.contains(" | 1268 "))
  expect longest.has("3000 = 1268 front 0,1850 1268 | 1268 front 1000,1850 1268")

  hip = padded("LIST a shape=hip {house} profile=box {shop}")
  expect line_of(hip, "sheets") == "sheets 8x3000 24x2500 8x2000"
  expect line_of(hip, "ridge") == "ridge 13x2000"
}

test "ridge pieces needn't be a sold length" {
  expect line_of("LIST a shape=gable {house} {shop} cap=4700", "ridge") == "ridge 2x4700"
}

test "CUTS counts sheets, and not their parts" {
  fields = "shape=mono length=4000 width=500 pitch=0 overhang=0 shortest=3000 step=500"
  expect line_of(padded("LIST a {fields}"), "sheets") == "sheets 2x3000"
  expect all_cuts(fields) == [
    "3000 = 500 front 0,0 500 | 500 front 760,0 500 | 500 front 1520,0 500 | 500 front 2280,0 500",
    "3000 = 500 front 3040,0 500 | 500 front 3800,0 500",
  ]

  expect line_of(padded("CUTS a {fields} from=2"), "cuts") == "cuts 2-2 of 2"
  expect ask(padded("CUTS a {fields} from=3")) == "ERR a invalid from\n"
}

// The length of each sheet on a list.
fn listed(text: Str) -> List<Int> {
  line_of(text, "sheets").words().list()[1..].flat_map(lot => {
    [count, length] = lot.split('x').filter_map(number => number.to_int())[..] else panic("a lot")
    List.filled(count, length)
  })
}

test "a mill's list is grouped into sold lengths, and only the grouping is counted as that" {
  hall = "shape=hip length=41300 width=30000 pitch=25 overhang=600 profile=box"
  text = "LIST a {hall} shortest=1000 step=10"
  exact = listed(padded(text))
  expect exact.size == 312 and exact.count(length => length == 5840) == 200
  expect line_of(padded(text), "grouped") == ""

  grouped = listed(text)
  expect grouped.size == 312 and grouped.all(length => 1000 <= length <= 6000 and length % 10 == 0)
  expect line_of(text, "grouped") == "grouped +{grouped.sum() - exact.sum()}"
}

test "places are counted with the longest sold length" {
  mill = "shortest=1000 step=100 longest=1000"
  barn = "LIST a shape=gable length=20000 width=6000 pitch=30 overhang=600"
  expect workload.of(barn) == :small and workload.of("{barn} {mill}") == :medium
}

const house_walls = "length=8000 width=6000 overhang=600"

test "each page of CUTS for a rise is the page for its pitch" {
  for first in 1..=all_cuts("shape=hip {house_walls} pitch=26.6").size {
    text = "CUTS a shape=hip {house_walls} from={first}"
    expect ask(padded("{text} rise=1500")) == ask(padded("{text} pitch=26.6"))
  }
}

test "a list for a rise shows its pitch, and is otherwise the list for that pitch" {
  list = ask(padded("LIST a shape=gable {house_walls} rise=1730"))
  expect list == """
    OK a
    profile corrugated sheet=870 cover=760
    pitch 30.0
    sheets 24x4157
    ridge 5x2000
    m2 roof=76.5 bought=86.8 waste=0.2

    """

  expect ask(padded("LIST a shape=gable {house_walls} pitch=30"))
    == list.replace("pitch 30.0\n", "")
}

test "each shape's rise gives its pitch and its sheets" {
  hip_sheets = "2x5471 10x4375 2x4308 2x4084 4x4027 2x3457 1x3233 1x403"
  (fields, pitch, sheets) = each(
    ("shape=hip {house_walls} rise=1500", "26.6", hip_sheets),
    ("shape=gable length=6000 width=8000 overhang=600 rise=1500", "20.6", "20x4915"),
    ("shape=gable length=8000 width=6000 overhang=0 rise=1500", "26.6", "22x3356"),
    ("shape=mono length=5000 width=4000 overhang=300 rise=900", "12.7", "8x4716"),
    ("shape=gable {house_walls} rise=0", "0.0", "24x3600"),
    ("shape=gable {house_walls} rise=3000", "45.0", "24x5092"),
    ("shape=gable {house_walls} rise=11196", "75.0", "48x4737 24x4736"),
    ("shape=hip {house_walls} rise=1730 profile=box {shop}", "30.0", "8x3000 24x2500 8x2000"),
  )

  lines = ask(padded("LIST a {fields}")).lines()
  expect lines[2] == "pitch {pitch}" and lines[3] == "sheets {sheets}"
  expect (lines[4] == "ridge none") == fields.starts_with("shape=mono")
}

test "a hip roof's rise goes by its shorter wall, whichever that is" {
  expect ask(padded("LIST a shape=hip length=6000 width=8000 overhang=600 rise=1500"))
    == ask(padded("LIST a shape=hip {house_walls} rise=1500"))
}

test "a rise may be 30 m" {
  hall = "LIST a shape=gable length=8000 width=60000 overhang=600"
  expect line_of(padded("{hall} rise=30000"), "pitch") == "pitch 45.0"
}

// The slope is 4,158.7 mm, and the sheets for 30.0 degrees are 4,157.
test "a list shows the next tenth if the nearest would leave its sheets short" {
  text = padded("LIST a shape=gable {house_walls} rise=1735")
  expect line_of(text, "pitch") == "pitch 30.1" and line_of(text, "sheets") == "sheets 24x4162"
}

test "grouping leaves room for the pitch line" {
  text = "LIST a shape=hip length=9000 width=7000 rise=2020 overhang=600 turn=no"
  exact = ask(padded(text))
  for size in text.size..=100 {
    list = ask(text.pad_end(size))
    expect list.lines()[2] == "pitch 30.0" and list.size <= 3 * size
    expect if exact.size <= 3 * size { list == exact } else { list.contains("\ngrouped +") }
  }
}
