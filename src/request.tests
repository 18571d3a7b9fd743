import ./asking { house, house_with, list_for, shop }
import ./reply

fn read_fields(fields: Str) -> Request {
  (open("LIST a {fields}") else panic("it has a verb and an id")).read()
}

test "fields may come in any order and any case" {
  building = Building { shape: :hip, length: 8000, width: 6000 }
  roof = Roof { building, pitch: 225, overhang: 600 }
  expect read_fields(house_with("shape=hip pitch=22.5")).roof == roof
  expect read_fields("Overhang=600\tPITCH=22.5\r\nwidth=6000  length=8000 shape=Hip\n").roof == roof
  expect open("List K7")?.id == "K7"
}

test "a datagram without a verb and an id isn't a request" {
  expect open(each("", "LIST", "LIST {house}", "LIST 12345678901234567", "OK a", "ERR a x")) is none
}

test "an id with a hyphen or an underscore gets no reply" {
  expect reply.answer("LIST {each("a-1", "a_1")} {house}") is none
}

test "a pitch may end in zeros" {
  expect list_for(house_with("pitch={each("30.0", "30.00")}")) == list_for(house)
}

// A stray digit makes another good number, and so does a point between a pitch's digits. Nothing
// could tell those from what was meant.
test "one stray key never changes a request without warning" {
  pitch = each("0", "0.5", "5", "10", "22.5", "30", "75")
  stock = "sheet=900 rib=100 sidelap=80 endlap=250 truck=4000 cap=1800"
  fields = house_with("shape=hip pitch={pitch} {stock} {shop}")
  meant = read_fields(fields)
  for at in 1..=fields.size {
    is_inside_pitch = fields[..at].last_bytes(7).starts_with("pitch=") and pitch.size == 2
    for key in u8(0)..128 {
      if key.is_digit() or (key == '.' and is_inside_pitch) { continue }
      typed = "{fields[..at]}{Char(key)}{fields[at..]}"
      asked = read_fields(typed) catch _ { continue }
      expect (typed, asked) == (typed, meant)
    }
  }
}

test "a profile gives the defaults, and a field replaces each" {
  expect read_fields(house).stock == Stock.typical(:corrugated)
  expect read_fields("{house} profile=box").stock == Stock.typical(:box)
  expect not read_fields("{house} turn=no").stock.can_turn

  own = "profile=box sheet=900 rib=200 sidelap=80 turn=yes endlap=250 truck=4000 cap=1800"
  expect read_fields("{house} {own}").stock == Stock {
    profile: :box,
    width: 900,
    rib: 200,
    side_lap: 80,
    can_turn: true,
    end_lap: 250,
    truck: 4000,
    cap: 1800,
  }
}

test "a mill's fields are used as they're given, and its longest may be left out" {
  expect read_fields("{house} {shop}").stock.mill
    == Mill { shortest: 2000, step: 500, longest: 3000 }
  expect read_fields("STEP=1 {house} truck=30000 Shortest=1000").stock.longest_sheet() == 30_000
}
