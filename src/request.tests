const house = "shape=hip length=8000 width=6000 pitch=22.5 overhang=600"

fn read_fields(fields: Str) -> Request {
  (open("LIST a {fields}") else panic("it has a verb and an id")).read()
}

test "fields may come in any order and any case" {
  building = Building { shape: :hip, length: 8000, width: 6000 }
  roof = Roof { building, pitch: 225, overhang: 600 }
  expect read_fields(house).roof == roof
  expect read_fields("Overhang=600\tPITCH=22.5\r\nwidth=6000  length=8000 shape=Hip\n").roof == roof
  expect open("List K7")?.id == "K7"
}

test "a datagram without a verb and an id isn't a request" {
  expect open(each("", "LIST", "LIST {house}", "LIST 12345678901234567", "OK a", "ERR a x")) is none
}

test "a measurement is never guessed" {
  field = each(house.words().list())
  (name, _) = field.cut('=')
  expect read_fields(house.replace(field, "")) fails :missing(missing) and missing == name
  expect read_fields("{house} {field}") fails :repeated(repeated) and repeated == name

  value = each("", "x", "-1", "8m", "6,000", "600.25", "1e3", "100001", "99999999999999999999")
  expect read_fields(house.replace(field, "{name}={value}")) fails :invalid(invalid)
    and invalid == name
}

test "each field takes both ends of its range in README.md, and nothing just outside it" {
  (name, under, least, most, over) = each(
    ("length", "499", "500", "100000", "100001"),
    ("width", "499", "500", "100000", "100001"),
    ("pitch", "-0.1", "0", "75", "75.1"),
    ("overhang", "-1", "0", "0", "1"),
    ("overhang", "99", "100", "3000", "3001"),
    ("truck", "999", "1000", "30000", "30001"),
    ("sheet", "299", "300", "2000", "2001"),
    ("sidelap", "19", "20", "500", "501"),
    ("endlap", "49", "50", "500", "501"),
    ("cap", "999", "1000", "30000", "30001"),
  )

  others = house.words().filter(word => not word.starts_with("{name}=")).join(" ")
  expect read_fields("{others} {name}={each(least, most)}") succeeds
  expect read_fields("{others} {name}={each(under, over)}") fails :invalid(invalid)
    and invalid == name
}

test "the widest rib that's in range leaves no room for a lap" {
  widest = "{house} sheet=2000 sidelap=20"
  expect read_fields("{widest} rib={each(1, 1980)}") succeeds
  expect read_fields("{widest} rib={each(1981, 2000)}") fails :no_cover
  expect read_fields("{widest} rib=2001") fails :invalid("rib")
}

test "a stray e in a pitch isn't read as an exponent" {
  expect read_fields(
    house.replace("22.5", each("3e0", "3E0", "2e1", "22.5e0", "300e-1"))
  ) fails :invalid("pitch")
}

test "a stray point before a pitch doesn't make it less than a degree" {
  expect read_fields(house.replace("22.5", each(".30", ".5", "+.30"))) fails :invalid("pitch")
}

// A stray digit makes another good number, and so does a point between a pitch's digits. Nothing
// could tell those from what was meant.
test "one stray key never changes a request without warning" {
  pitch = each("0", "0.5", "5", "10", "22.5", "30", "75")
  stock = "sheet=900 rib=100 sidelap=80 endlap=250 truck=4000 cap=1800"
  fields = "{house.replace("22.5", pitch)} {stock} shortest=2000 step=500 longest=3000"
  meant = read_fields(fields)
  for at in 1..=fields.size {
    is_inside_pitch = fields[..at].last_bytes(7).starts_with("pitch=") and pitch.size == 2
    for key in u8(0)..128 {
      if key.is_digit() or (key == '.' and is_inside_pitch) { continue }
      typed = "{fields[..at]}{Char(key)}{fields[at..]}"
      asked = read_fields(typed) catch _ { continue }
      expect (typed, asked) == (typed, meant)
    }
  }
}

test "a wall in meters is refused" {
  expect read_fields(house.replace("8000", "8")) fails :invalid("length")
}

test "a word that isn't a known field is refused" {
  expect read_fields("{house} truk=4000") fails :unknown("truk")
  expect read_fields("{house} {each("4000", "=4000", "é=1")}") fails :malformed
}

test "a profile gives the defaults, and a field replaces each" {
  expect read_fields(house).stock == Stock.typical(:corrugated)
  expect read_fields("{house} profile=box").stock == Stock.typical(:box)
  expect not read_fields("{house} turn=no").stock.can_turn

  own = "profile=box sheet=900 rib=200 sidelap=80 turn=yes endlap=250 truck=4000 cap=1800"
  expect read_fields("{house} {own}").stock == Stock {
    profile: :box,
    width: 900,
    rib: 200,
    side_lap: 80,
    can_turn: true,
    end_lap: 250,
    truck: 4000,
    cap: 1800,
  }
}

test "a bad setting is refused, and doesn't fall back to its default" {
  name = each("profile", "sheet", "rib", "sidelap", "turn", "endlap", "truck", "cap")
  expect read_fields("{house} {name}={each("", "0", "30001")}") fails :invalid(invalid)
    and invalid == name
}

test "a sheet has to cover at least one rib beyond its lap" {
  expect read_fields("{house} sheet=500 rib=400 sidelap=100").stock.cover() == 400
  expect read_fields("{house} sheet=500 rib=400 sidelap=101") fails :no_cover
}

const shop = "shortest=2000 step=500 longest=3000"

test "a mill's fields are used as they're given, and its longest may be left out" {
  expect read_fields("{house} {shop}").stock.mill
    == Mill { shortest: 2000, step: 500, longest: 3000 }
  expect read_fields("STEP=1 {house} truck=30000 Shortest=1000").stock.longest_sheet() == 30_000
}

test "a mill's fields take both ends of their ranges, and nothing else" {
  (name, others, least, most) = each(
    ("shortest", "step=500", 1000, 30_000),
    ("step", "shortest=2000", 1, 3000),
    ("longest", "shortest=1000 step=500", 1000, 30_000),
  )

  fields = "{house} truck=30000 {others} {name}="
  expect read_fields("{fields}{each(least, most)}") succeeds
  expect read_fields("{fields}{least} {name}={least}") fails :repeated(repeated)
    and repeated == name

  value = each("{least - 1}", "{most + 1}", "", "x", "2m", "2,000", "2000.0", "2e3")
  expect read_fields("{fields}{value}") fails :invalid(invalid) and invalid == name
}

test "the first of a mill's fields that's at fault is refused, and then a mill with no length" {
  expect read_fields("{house} cap=1 shortest=1") fails :invalid("cap")
  expect read_fields("{house} longest=1 step=0") fails :missing("shortest")
  expect read_fields("{house} longest=1 shortest=7000") fails :missing("step")
  expect read_fields("{house} longest=1 shortest=7000 step=1") fails :invalid("longest")
  expect read_fields("{house} truk=8000 shortest=7000 step=1") fails :no_length
  expect read_fields("{house} shortest=2000 step=500 longst=3000") fails :unknown("longst")
}

const walls = "shape=gable length=8000 width=6000 overhang=600"

test "a rise gives the roof that its pitch would" {
  (rise, pitch) = each((0, "0"), (100, "1.9"), (1730, "30"), (1735, "30.1"), (11_196, "75"))
  expect read_fields("RISE={rise} {walls}").roof == read_fields("{walls} pitch={pitch}").roof
}

test "a rise is refused if it's out of range, isn't a whole number or is too steep" {
  value = each("", "x", "-1", "1", "99", "1500.0", "1,500", "15e2", "11197", "99999999999999999999")
  expect read_fields("{walls} rise={value}") fails :invalid("rise")
}

test "a rise is read after the walls and before the overhang" {
  slope = each("rise=11300", "rise=1730 pitch=30")
  expect read_fields("shape=gable length=8000 {slope}") fails :missing("width")

  bad_overhang = walls.replace("overhang=600", each("", "overhang=6"))
  expect read_fields("{bad_overhang} rise=11300") fails :invalid("rise")
  expect read_fields("{bad_overhang} rise= pitch=") fails :pitch_and_rise
}
