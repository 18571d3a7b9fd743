// Every request gets a reply that fits, so these are short on purpose. What a reply says is tested
// beside the code that decides it, and refusals are in refusal.tests.
import ./asking { ask, ask_as_is, house, house_with, shop }
import ./roof { Building, Roof }
import ./stock { Stock }

test "a house's list is the same without padding, and so is its last page of cuts" {
  changes = each(
    "",
    "truck=3000",
    "cap=5000 truck=3000",
    "{shop} cap=4700",
    "shape=mono",
    "shape=hip",
    "shape=hip endlap=300",
  )

  request = each("LIST a {house_with(changes)}", "CUTS a {house} from=24")
  expect ask_as_is(request) == ask(request) and ask(request).starts_with("OK a\n")
}

test "any roof and stock in range get an answer that fits, even without padding" (
  roof: Roof,
  stock: Stock,
) {
  set_time_limit(120s)
  verb = each("LIST", "CUTS")
  Building { shape, length, width } = roof.building
  fields = [
    "shape={shape.name} length={length} width={width} overhang={roof.overhang}",
    "pitch={roof.pitch / 10}.{roof.pitch % 10} profile={stock.profile.name} sheet={stock.width}",
    "rib={stock.rib} sidelap={stock.side_lap} turn={if stock.can_turn { "yes" } else { "no" }}",
    "endlap={stock.end_lap} truck={stock.truck} cap={stock.cap}",
    stock.mill.map(mill => "shortest={mill.shortest} step={mill.step} longest={mill.longest}")
      else "",
  ]

  text = ask_as_is("{verb} a {fields.join(" ")}")
  if plan.places(roof, stock) > 10_000 {
    expect text == "ERR a too-many-sheets\n"
  } else {
    expect text.starts_with("OK a\n")
  }
}

test "even the shortest request for a roof has room for an answer" {
  walls = "length={each(500, 99_999)} width={each(500, 9_999, 99_999)}"
  slope = each("pitch=0", "pitch=9", "pitch=55", "rise=0", "rise=900")
  text = "{each("LIST", "CUTS")} a shape=hip {walls} {slope} overhang=0"
  expect ask_as_is(text).starts_with("OK a\n")
}

test "any bytes after a verb and an id get a reply that names the id" (rest: List<u8>) {
  text = answer(concat(["{each("LIST", "CUTS")} a ", rest])) else ""
  expect text.starts_with("ERR a ") or text.starts_with("OK a\n")
}
