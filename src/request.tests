const house = "shape=hip length=8000 width=6000 pitch=22.5 overhang=600"

fn read_fields(fields: Str) -> Request {
  (open("LIST a {fields}") else panic("it has a verb and an id")).read()
}

test "fields may come in any order and any case" {
  roof = Roof { shape: :hip, length: 8000, width: 6000, pitch: 225, overhang: 600 }
  expect read_fields(house).roof == roof
  expect read_fields("Overhang=600\tPITCH=22.5\r\nwidth=6000  length=8000 shape=Hip\n").roof == roof
  expect open("List K7")?.id == "K7"
}

test "a datagram without a verb and an id isn't a request" {
  expect open(each("", "LIST", "LIST {house}", "LIST 12345678901234567", "OK a", "ERR a x")) is none
}

test "a measurement is never guessed" {
  field = each(house.words().list())
  (name, _) = field.cut('=')
  expect read_fields(house.replace(field, "")) fails :missing(missing) and missing == name
  expect read_fields("{house} {field}") fails :repeated(repeated) and repeated == name

  value = each("", "x", "-1", "8m", "6,000", "600.25", "1e3", "100001", "99999999999999999999")
  expect read_fields(house.replace(field, "{name}={value}")) fails :invalid(invalid)
    and invalid == name
}

test "a wall in meters is refused" {
  expect read_fields(house.replace("8000", "8")) fails :invalid("length")
}

test "a word that isn't a known field is refused" {
  expect read_fields("{house} truk=4000") fails :unknown("truk")
  expect read_fields("{house} {each("4000", "=4000", "é=1")}") fails :malformed
}
