// Helpers for the tests that send a whole request and look at its reply.
import ./reply

pub const house = "shape=gable length=8000 width=6000 pitch=30 overhang=600"

// It sells sheets of 2, 2.5 and 3 m.
pub const shop = "shortest=2000 step=500 longest=3000"

// The house's fields. Each of `changes` replaces any earlier field of its name, or else is added.
pub fn house_with(changes: Str, without: Str = "") -> Text {
  var by_name = Map<Text, Text>()
  for field in "{house} {changes}".words() {
    (name, _) = field.cut('=')
    if name != without { by_name[name] = field }
  }

  by_name.values().join(" ")
}

// Pads the request to 400 bytes, as README.md advises.
pub fn ask(request: Str) -> Text { ask_as_is(request.pad_end(400)) }

// For a request whose size matters to its test.
pub fn ask_as_is(request: Str) -> Text { reply.answer(request) else "" }

// The reply to a padded LIST, whose id is `a`.
pub fn list_for(fields: Str) -> Text { ask("LIST a {fields}") }

// The reply's line that begins with this word, or "" if it has none.
pub fn line_of(text: Str, word: Str) -> Text {
  text.lines().first_where(line => line.starts_with("{word} ")) else ""
}

// The lines for a roof's sheets, from every page of CUTS.
pub fn all_cuts(fields: Str) -> List<Text> {
  var lines = List<Text>()
  loop {
    page = ask("CUTS a {fields} from={lines.size + 1}")
    if page == "ERR a invalid from\n" { return lines }
    expect page.starts_with("OK a\ncuts {lines.size + 1}-")
    for line in page.lines()[2..] { lines.push(line) }
  }
}
