// What a request's words mean, as README.md describes them. Only claims use this. It shares
// `nearest_pitch`, `is_too_steep` and `decimal.read` with the code that reads a request, so a
// mistake in those wouldn't break a claim. rise.tests checks the first two.
import decimal
import ./measured { double_run_from, is_steep_enough }
import ./rise { is_too_steep, nearest_pitch }
import ./roof { Roof }
import ./stock { Mill, Stock }

// The words begin with a verb and an id.
pub spec fn is_request(words: [[u8]]) -> Bool {
  words.size >= 2
    and (words[0].lower_ascii() == "list" or words[0].lower_ascii() == "cuts")
    and 1 <= words[1].size <= 16
    and every b in words[1] { b.is_letter() or b.is_digit() }
}

spec fn name_of(word: [u8]) -> [u8] { word.cut('=').0 }

// The word is `name=value`, whether or not any field has that name.
pub spec fn is_well_formed(word: [u8]) -> Bool {
  (name, value) = word.cut('=')
  value is not none
    and 1 <= name.size <= 16
    and every b in name { b.is_letter() or b.is_digit() or b == '-' or b == '_' }
}

// Some word's name isn't that of any field, letter for letter.
pub spec fn has_mistyped_name(words: [Text]) -> Bool {
  any word in words {
    name = name_of(word)
    not (is_roof_field(name) or is_stock_field(name) or name == "from")
  }
}

// The value in the last `name=value` that has this name.
pub spec fn given(words: [Text], name: [u8]) -> [u8]? {
  last = words.last() else return none
  if name_of(last) == name { last.bytes.cut('=').1 } else { given(words[..words.size - 1], name) }
}

// It's none if the field isn't a number, or if it's missing and has no default.
pub spec fn number(words: [Text], name: [u8], default: Int?) -> Int? {
  if given(words, name) is some(value) { parsed_int(value) } else { default }
}

pub spec fn is_pitch(value: [u8], tenths: Int) -> Bool {
  not value.has('e')
    and parsed_int(value.cut('.').0) is not none
    and decimal.read(value, 1) == tenths
}

// It's the nearest pitch, unless that one's sheets would stop short of the ridge.
pub spec fn is_pitch_for_rise(roof: Roof, rise: Int) -> Bool {
  opaque

  (rise == 0 or 100 <= rise <= 30_000)
    and is_steep_enough(roof, rise)
    and not is_too_steep(rise, double_run_from(roof, 0))
    and {
      nearest = Roof { ..roof, pitch: nearest_pitch(rise, double_run_from(roof, 0)) }
      roof.pitch == nearest.pitch + if is_steep_enough(nearest, rise) { 0 } else { 1 }
    }
}

pub spec fn describe_roof(words: [Text], roof: Roof) -> Bool {
  given(words, "shape") == roof.building.shape.name.bytes
    and number(words, "length", none) == roof.building.length
    and number(words, "width", none) == roof.building.width
    and number(words, "overhang", none) == roof.overhang
    and if given(words, "pitch") is some(value) {
      given(words, "rise") is none and is_pitch(value, roof.pitch)
    } else {
      number(words, "rise", none) is some(rise) and is_pitch_for_rise(roof, rise)
    }
}

pub spec fn describe_stock(words: [Text], stock: Stock) -> Bool {
  is_box = stock.profile == :box
  (given(words, "profile") else "corrugated".bytes) == stock.profile.name.bytes
    and number(words, "sheet", if is_box { 1070 } else { 870 }) == stock.width
    and number(words, "rib", if is_box { 250 } else { 76 }) == stock.rib
    and number(words, "sidelap", if is_box { 60 } else { 100 }) == stock.side_lap
    and (given(words, "turn") else yes_or_no(not is_box)) == yes_or_no(stock.can_turn)
    and number(words, "endlap", 150) == stock.end_lap
    and number(words, "truck", 6000) == stock.truck
    and number(words, "cap", 2000) == stock.cap
    and describe_mill(words, stock.mill)
}

pub spec fn describe_mill(words: [Text], mill: Mill?) -> Bool {
  if mill is some(sold) {
    number(words, "shortest", none) == sold.shortest
      and number(words, "step", none) == sold.step
      and number(words, "longest", 30_000) == sold.longest
  } else {
    given(words, "shortest") is none
      and given(words, "step") is none
      and given(words, "longest") is none
  }
}

// No overhang, lap or rib is so small that it must have been meant in some other unit. A rib of 1
// is for sheets that needn't nest.
pub spec fn could_be_millimeters(words: [Text]) -> Bool {
  (if number(words, "overhang", none) is some(overhang) { overhang == 0 or overhang >= 100 })
    and (if number(words, "endlap", none) is some(lap) { lap >= 50 })
    and (if number(words, "sidelap", none) is some(lap) { lap >= 20 })
    and (if number(words, "rib", none) is some(rib) { rib == 1 or rib >= 20 })
}

spec fn yes_or_no(is_yes: Bool) -> [u8] {
  if is_yes { "yes".bytes } else { "no".bytes }
}

pub spec fn is_roof_field(name: [u8]) -> Bool {
  name == "shape"
    or name == "length"
    or name == "width"
    or name == "pitch"
    or name == "rise"
    or name == "overhang"
}

pub spec fn is_stock_field(name: [u8]) -> Bool {
  name == "profile"
    or name == "sheet"
    or name == "rib"
    or name == "sidelap"
    or name == "turn"
    or name == "endlap"
    or name == "truck"
    or name == "cap"
    or is_mill_field(name)
}

pub spec fn is_mill_field(name: [u8]) -> Bool {
  name == "shortest" or name == "step" or name == "longest"
}
