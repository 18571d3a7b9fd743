// Every refusal: its wording, each field's range, mistyped names, which fault comes first, and the
// refusals that don't come from reading the fields.
import ./asking { ask, ask_as_is, house, house_with, shop }

// Returns "OK", or the reason for a refusal. That has to be the same for both verbs, and a refusal
// has to be the same without padding.
fn verdict(fields: Str) -> Text {
  (list, cuts) = (ask("LIST a {fields}"), ask("CUTS a {fields}"))
  if list.starts_with("OK a\n") and cuts.starts_with("OK a\n") { return "OK" }

  reason = list.trim_prefix("ERR a ").trim_suffix("\n")
  for reply in [list, cuts, ask_as_is("LIST a {fields}"), ask_as_is("CUTS a {fields}")] {
    expect (fields, reply) == (fields, "ERR a {reason}\n")
  }

  reason
}

// The house, with a mill, and with this field's value. A rise takes the place of the pitch.
fn house_with_field(name: Str, value: Str) -> Text {
  house_with("{shop} {name}={value}", without: if name == "rise" { "pitch" } else { "" })
}

const smallest_roof = "shape=mono length=500 width=500 pitch=10 overhang=0"

const required = "shape length width pitch overhang"
const settings = "profile sheet rib sidelap turn endlap truck cap shortest step longest"

// Wording

test "each refusal is worded as README.md says" {
  (extra, reason) = each(
    ("step=500", "missing shortest"),
    ("longest=3000", "missing shortest"),
    ("shortest=2000", "missing step"),
    ("truck=4m", "invalid truck"),
    ("shortest=2000 step=500 longest=300", "invalid longest"),
    ("pitch=30", "repeated pitch"),
    ("truk=4000", "unknown truk"),
    ("4000", "malformed"),
    ("rise=1730", "pitch-and-rise"),
    ("rib=800", "no-cover"),
    ("shortest=6001 step=500", "no-length"),
    ("shortest=3000 step=500 longest=2999", "no-length"),
  )

  expect verdict("{house_with(each("shape=gable", "shape=hip"))} {extra}") == reason
}

test "a measurement that's missing is never guessed" {
  name = each(required.words().list())
  expect verdict(house_with("", without: name)) == "missing {name}"
}

test "a field that's repeated is refused, even with the same value" {
  fields = each("{house} {shop}", house_with("rise=1730", without: "pitch"))
  for field in fields.words() {
    expect verdict("{fields} {field}") == "repeated {field.cut('=').0}"
  }
}

// Values and their ranges

test "a value that can't be read is refused, and doesn't fall back to a default" {
  name = each("{required} rise {settings}".words().list())
  values = [
    "", "x", "-1", "-1500", "2m", "8m", "1,500", "2,000", "6,000", "600.25", "1500.0", "2000.0",
    "1e3", "2e3", "15e2", "100001", "99999999999999999999",
  ]

  for value in values {
    expect verdict(house_with_field(name, value)) == "invalid {name}"
  }
}

test "no setting may be 0, a fraction or over 30 m" {
  name = each(settings.words().list())
  expect verdict(house_with_field(name, each("0", "0.5", "30001"))) == "invalid {name}"
}

test "a wall or a rise in meters is refused, and so is an overhang in centimeters with a 0 first" {
  (name, value) = each(("length", "8"), ("rise", "6"), ("rise", "1.5"), ("overhang", "060"))
  expect verdict(house_with_field(name, value)) == "invalid {name}"
}

test "a pitch has no hundredths, no exponent, and a digit before any point" {
  pitch = each("26.57", "3e0", "3E0", "2e1", "22.5e0", "300e-1", ".30", ".5", "+.30")
  expect verdict(house_with("pitch={pitch}")) == "invalid pitch"
}

// The fields that aren't here are tried at every value, below.
test "each field takes both ends of its range in README.md, and nothing just outside it" {
  (name, under, least, most, over, others) = each(
    ("length", "499", "500", "100000", "100001", ""),
    ("width", "499", "500", "100000", "100001", ""),
    ("pitch", "-0.1", "0", "75", "75.1", ""),
    ("truck", "999", "1000", "30000", "30001", ""),
    ("sheet", "299", "300", "2000", "2001", ""),
    ("cap", "999", "1000", "30000", "30001", ""),
    ("shortest", "999", "1000", "30000", "30001", "truck=30000 step=500"),
    ("step", "0", "1", "3000", "3001", "truck=30000 shortest=2000"),
    ("longest", "999", "1000", "30000", "30001", "truck=30000 shortest=1000 step=500"),
  )

  field = "shape={each("gable", "hip")} {others} {name}="
  expect verdict(house_with("{field}{each(least, most)}")) == "OK"
  expect verdict(house_with("{field}{each(under, over)}")) == "invalid {name}"
}

test "every overhang and lap in range gets its answer, and every other is refused by name" {
  roof = "{each(house, smallest_roof)} profile={each("corrugated", "box")}"
  for n in -1..=3001 {
    for (name, is_in_range) in [
      ("overhang", n == 0 or 100 <= n <= 3000),
      ("endlap", 50 <= n <= 500),
      ("sidelap", 20 <= n <= 500),
    ] {
      expected = if is_in_range { "OK" } else { "invalid {name}" }
      expect (n, verdict(house_with("{roof} {name}={n}"))) == (n, expected)
    }
  }
}

test "every rib in range gets its answer if it leaves room for a lap, and every other is refused" {
  roof = "{each(house, smallest_roof)} profile={each("corrugated", "box")}"
  for rib in -1..=2001 {
    expected = match rib {
      1 | 20..=1980 => "OK"
      1981..=2000 => "no-cover"
      else => "invalid rib"
    }

    expect (rib, verdict("{roof} sheet=2000 sidelap=20 rib={rib}")) == (rib, expected)
  }
}

test "a sheet has to cover at least one rib beyond its lap" {
  expect verdict("{house} sheet=500 rib=400 sidelap=100") == "OK"
  expect verdict("{house} sheet=500 rib=400 sidelap=101") == "no-cover"
}

// Over a width of 6 m, 75 degrees comes to 11,196.2 mm.
test "a rise is 0, or from 100 mm up to 30 m or 75 degrees, whichever comes first" {
  (width, highest) = each((6000, 11_196), (60_000, 30_000))
  (first, last) = each((-1, 101), (highest - 1, highest + 104))
  for rise in first..=last {
    expected = if rise == 0 or 100 <= rise <= highest { "OK" } else { "invalid rise" }
    fields = house_with("width={width} rise={rise}", without: "pitch")
    expect (rise, verdict(fields)) == (rise, expected)
  }
}

// Mistyped names

test "a name with a hyphen or an underscore is named in its refusal" {
  (extra, reason) = each(
    ("end-lap=200", "unknown end-lap"),
    ("End_Lap=200", "unknown end_lap"),
    ("end-lap=200 end-lap=300", "repeated end-lap"),
    ("abcdefg-ijklmnop=1", "unknown abcdefg-ijklmnop"),
  )

  expect verdict("{house} {extra}") == reason
}

test "a mistyped name doesn't stand in for a field, or leave it at its default" {
  expect verdict(house.replace("overhang", "over-hang")) == "missing overhang"
  expect verdict("{house} {shop.replace("longest", "longst")}") == "unknown longst"
}

test "a name that's empty, too long or has any other mark is malformed" {
  extra = each("end.lap=200", "=200", "=4000", "é=1", "endlap 200", "abcdefgh-ijklmnop=1")
  expect verdict("{house} {extra}") == "malformed"
}

test "a stray key anywhere in a field's name is refused, and by name if a name may have that key" {
  name = each("{required} rise {settings} from".words().list())
  others = house_with("", without: name)
  for key in u8('!')..=u8('~') {
    if key == '=' { continue }
    for at in 0..=name.size {
      typed = "{name[..at]}{Char(key)}{name[at..]}"
      reason = if not (key.is_letter() or key.is_digit() or "-_".has(key)) {
        "malformed"
      } else if required.words().has(name) {
        "missing {name}"
      } else {
        "unknown {typed.lower_ascii()}"
      }

      expect (typed, verdict("{others} {typed}=200")) == (typed, reason)
    }
  }
}

// Which fault comes first, as NOTES.md lists them

test "the first word that's repeated or malformed is the one refused" {
  expect verdict("{house} pitch=30 4000") == "repeated pitch"
  expect verdict("{house} 4000 pitch=30") == "malformed"
}

test "a rise is read after the walls and before the overhang" {
  slope = each("rise=11300", "rise=1730 pitch=30")
  expect verdict("shape=gable length=8000 {slope}") == "missing width"

  walls = "shape=gable length=8000 width=6000 {each("", "overhang=6", "overhang=600")}"
  expect verdict("{walls} rise=11300") == "invalid rise"
  expect verdict("{walls} {each("rise= pitch=", "rise=x pitch=99")}") == "pitch-and-rise"
}

test "the overhang, the sheets and the mill are read in order, and then an unknown name" {
  (faults, reason) = each(
    ("overhang=60 endlap=15", "invalid overhang"),
    ("rib=3 sheet=30", "invalid sheet"),
    ("rib=3 sidelap=10", "invalid rib"),
    ("rib=3 sheet=300 sidelap=299", "invalid rib"),
    ("sheet=300 rib=299 sidelap=10", "invalid sidelap"),
    ("sheet=300 rib=299 sidelap=20", "no-cover"),
    ("sheet=300 rib=20 sidelap=299", "no-cover"),
    ("rib=800 endlap=15", "no-cover"),
    ("cap=1 truck=1 endlap=1", "invalid endlap"),
    ("cap=1 shortest=1", "invalid cap"),
    ("longest=1 step=0", "missing shortest"),
    ("longest=1 shortest=7000", "missing step"),
    ("longest=1 shortest=7000 step=1", "invalid longest"),
    ("truk=8000 shortest=7000 step=1", "no-length"),
  )

  expect verdict(house_with(faults)) == reason
}

test "a from is read before an unknown name, but is only looked up once the roof is planned" {
  too_large = "shape=gable length=100000 width=60000 pitch=20 overhang=600 truck=1000"
  expect ask("CUTS a {house} from=x truk=1") == "ERR a invalid from\n"
  expect ask("CUTS a {house} from=0 truk=1") == "ERR a unknown truk\n"
  expect ask("CUTS a {too_large} from=x") == "ERR a invalid from\n"
  expect ask("CUTS a {too_large} from=0") == "ERR a too-many-sheets\n"
}

// Too many sheets, no such sheet, and too little padding

test "the largest building is planned, unless its sheets are tiny too" {
  store = "shape=hip length=100000 width=100000 pitch=20 overhang=3000"
  expect verdict(store) == "OK" and ask_as_is("LIST a {store}").starts_with("OK a\n")
  expect verdict("{store} sheet=300 truck=1000") == "too-many-sheets"
}

test "too many sheets are counted with the longest sold length" {
  store = "shape=gable length=100000 width=60000 pitch=20 overhang=600"
  expect verdict(store) == "OK"
  expect verdict("{store} shortest=1000 step=100 longest=1000") == "too-many-sheets"
}

// The house has 24 sheets.
test "from has to name one of the roof's sheets, and only CUTS has it" {
  (request, reason) = each(
    ("CUTS a {house} from={each("0", "25", "-1", "x")}", "invalid from"),
    ("LIST a {house} from=1", "unknown from"),
  )

  expect ask(request) == "ERR a {reason}\n" and ask_as_is(request) == "ERR a {reason}\n"
}

test "a request that's too short even for its refusal is told to pad" {
  expect ask_as_is("LIST a") == "ERR a pad\n"
  expect ask_as_is("LIST a ") == "ERR a missing shape\n"
}

test "a line of four pairs may need padding, and 400 bytes is enough" {
  request = "CUTS a shape=hip length=2500 width=2500 pitch=9 overhang=0 shortest=6000 step=1"
  expect ask_as_is(request) == "ERR a pad\n"

  line = ask(request).lines()[2]
  expect line.starts_with("6000 = ") and line.count(" | ") == 3 and line.count(" + ") == 4
}
