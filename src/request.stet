// Reads a request, such as `LIST k7 shape=hip length=8000 width=6000 pitch=30 overhang=600`.
import decimal
import ./meaning {
  describe_mill, describe_roof, describe_stock, given, is_mill_field, is_pitch, is_request,
  is_roof_field, is_stock_field, is_well_formed, number,
}
import ./pitch { Pitch }
import ./refusal { Refusal }
import ./rise { Rise, is_too_steep, roof_with_rise }
import ./roof { Building, Overhang, Roof, Shape, Wall }
import ./stock {
  EndLap, Length, LengthStep, Mill, Profile, RibSpacing, SheetWidth, SideLap, Stock, has_a_length,
  max_length,
}

// An id and a field's name are the only words that are repeated in a reply, so they're kept short.
const max_id_size = 16
const max_name_size = 16

pub type Verb = list | cuts

// The part of a request that has to be right for it to get any reply.
pub data Envelope { verb: Verb, id: Text, fields: List<Text> }

pub type Question = list(shows_pitch: Bool) | cuts(first_sheet: Int)

pub data Request { question: Question, roof: Roof, stock: Stock }

// Returns none for what isn't a request. That includes every reply, so two servers can't be set to
// answering each other.
pub fn open(datagram: [u8]) -> Envelope? {
  spec sent = datagram.utf8_lossy().word_list()
  claim (result is not none) == is_request(sent)
  claim if result is some(envelope) {
    envelope.verb.name == sent[0].lower_ascii()
      and envelope.id == sent[1]
      and envelope.fields == sent[2..].map(word => word.lower_ascii())
  }

  words = datagram.utf8_lossy().words().map(word => copy word)
  [verb, id, ..] = words[..] else return none
  if not is_id(id) { return none }

  // A phone's keyboard may change the case of a word.
  Envelope {
    verb: try Verb.from_name(verb.lower_ascii()),
    id,
    fields: words[2..].map(word => word.lower_ascii()),
  }
}

fn is_id(word: Str) -> Bool {
  1 <= word.size <= max_id_size and word.bytes.all(b => b.is_letter() or b.is_digit())
}

// No field has a `-` or a `_`. They're let through so that a refusal can name the mistyped word.
fn is_name(word: Str) -> Bool {
  1 <= word.size <= max_name_size
    and word.bytes.all(b => b.is_letter() or b.is_digit() or b is '-' | '_')
}

pub fn Envelope.read(self) -> Request {
  // Nothing is guessed.
  claim if succeeds {
    describe_roof(@fields, result.roof) and describe_stock(@fields, result.stock)
  }

  claim if succeeds {
    match result.question {
      :list(shows_pitch) => @verb == :list and shows_pitch == (given(@fields, "rise") is not none)
      :cuts(first) => @verb == :cuts and number(@fields, "from", 1) == first
    }
  }

  // No word is ignored, or overruled by another.
  claim if succeeds {
    every word in @fields {
      (name, value) = word.bytes.cut('=')
      (is_roof_field(name) or is_stock_field(name) or (@verb == :cuts and name == "from"))
        and value is not none
        and value == given(@fields, name)
    }
  }

  // The refusal that names no field is kept for a word that has no name to give.
  claim if fails :malformed {
    any word in @fields { not is_well_formed(word) }
  }

  var fields = Fields.new(@fields)
  has_rise = fields.unread.has("rise")
  roof = fields.roof()
  stock = fields.stock()
  question: Question = match @verb {
    :list => :list(has_rise)
    :cuts => :cuts(fields.optional("from", value => value.to_int()) else 1)
  }

  // A mistyped name mustn't leave its setting at the default.
  if fields.unread.keys().first() is some(name) { fail Refusal.unknown(name) }
  Request { question, roof, stock }
}

type Fields { unread: Map<Text, Text>, words: ProofOnly<List<Text>> }

// The field hasn't been taken yet.
spec fn Fields.has_left(self, name: Text) -> Bool {
  if @unread.get(name) is some(value) {
    given(@words, name) == value.bytes
  } else {
    given(@words, name) is none
  }
}

fn Fields.new(words: [Text]) -> Fields {
  claim if succeeds {
    result.words == words and every name: Text { result.has_left(name) }
  }

  claim if succeeds {
    every word in words {
      (name, rest) = word.cut('=')
      rest is some(value) and result.unread.get(name) is some(kept) and kept == value
    }
  }

  claim if fails :malformed {
    any word in words { not is_well_formed(word) }
  }

  var unread = Map<Text, Text>()
  for at, word in words {
    invariant every name: Text {
      if unread.get(name) is some(value) {
        given(words[..at], name) == value.bytes
      } else {
        given(words[..at], name) is none
      }
    }

    invariant every done in words[..at] {
      (name, rest) = done.cut('=')
      rest is some(value) and unread.get(name) is some(kept) and kept == value
    }

    (name, rest) = word.cut('=')
    value = rest else fail Refusal.malformed
    if not is_name(name) { fail Refusal.malformed }
    if unread.has(name) { fail Refusal.repeated(name) }
    unread[name] = value
  }

  Fields { unread, words: proof_only(words) }
}

fn Fields.optional<T: Owned>(edit self, name: Str, parse: fn(Str) -> T?) -> T? {
  value = try @unread.swap_remove(name)
  some(parse(value) else fail Refusal.invalid(name))
}

fn Fields.required<T: Owned>(edit self, name: Str, parse: fn(Str) -> T?) -> T {
  @optional(name, parse) else fail Refusal.missing(name)
}

fn Fields.roof(edit self) -> Roof {
  proved require every name: Text {
    if is_roof_field(name) { @has_left(name) }
  }

  claim if succeeds { describe_roof(@words, result) }
  claim @words == old @words
  claim every name: Text {
    is_roof_field(name) or @unread.get(name) == (old @unread).get(name)
  }

  building = Building {
    shape: @required("shape", value => Shape.from_name(value)),
    length: @required("length", value => Wall.of(try value.to_int())),
    width: @required("width", value => Wall.of(try value.to_int())),
  }

  slope = @slope(building)
  overhang = @required("overhang", value => Overhang.of(try value.to_int()))
  match slope {
    :pitch(pitch) => Roof { building, pitch, overhang }
    :rise(rise) => roof_with_rise(building, rise, overhang)
  }
}

// The two ways in which a request can say how steep its roof is.
type Slope = pitch(Pitch) | rise(Rise)

fn Fields.slope(edit self, building: Building) -> Slope {
  if @unread.has("pitch") and @unread.has("rise") { fail Refusal.pitch_and_rise }
  if @optional("rise", value => read_rise(value, building)) is some(rise) { return :rise(rise) }
  :pitch(@required("pitch", read_pitch))
}

fn Fields.stock(edit self) -> Stock {
  proved require every name: Text {
    if is_stock_field(name) { @has_left(name) }
  }

  claim if succeeds { describe_stock(@words, result) }
  claim @words == old @words
  claim every name: Text {
    is_stock_field(name) or @unread.get(name) == (old @unread).get(name)
  }

  profile = @optional("profile", value => Profile.from_name(value)) else Profile.corrugated
  typical = Stock.typical(profile)
  width = @optional("sheet", value => SheetWidth.of(try value.to_int())) else typical.width
  rib = @optional("rib", value => RibSpacing.of(try value.to_int())) else typical.rib
  side_lap = @optional("sidelap", value => SideLap.of(try value.to_int())) else typical.side_lap
  if rib + side_lap > width { fail Refusal.no_cover }

  can_turn = @optional("turn", yes_or_no) else typical.can_turn
  end_lap = @optional("endlap", value => EndLap.of(try value.to_int())) else typical.end_lap
  truck = @optional("truck", value => Length.of(try value.to_int())) else typical.truck
  cap = @optional("cap", value => Length.of(try value.to_int())) else typical.cap
  mill = @mill()
  if not has_a_length(mill, truck) { fail Refusal.no_length }

  Stock { profile, width, rib, side_lap, can_turn, end_lap, truck, cap, mill }
}

fn Fields.mill(edit self) -> Mill? {
  proved require every name: Text {
    if is_mill_field(name) { @has_left(name) }
  }

  claim if succeeds { describe_mill(@words, result) }
  claim @words == old @words
  claim every name: Text {
    is_mill_field(name) or @unread.get(name) == (old @unread).get(name)
  }

  if not (@unread.has("shortest") or @unread.has("step") or @unread.has("longest")) { return none }
  Mill {
    shortest: @required("shortest", value => Length.of(try value.to_int())),
    step: @required("step", value => LengthStep.of(try value.to_int())),
    longest: @optional("longest", value => Length.of(try value.to_int())) else max_length,
  }
}

// `decimal.read` takes an exponent or a leading point. So it would turn 3e0 and .30, which are
// slips for 30, into 3 degrees and 0.3.
fn read_pitch(value: Str) -> Pitch? {
  claim if result is some(pitch) { is_pitch(value, pitch) }

  (degrees, _) = value.cut('.')
  if value.has('e') or degrees.to_int() is none { return none }
  Pitch.of(try decimal.read(value, 1))
}

fn read_rise(value: Str, building: Building) -> Rise? {
  rise = try Rise.of(try value.to_int())
  if is_too_steep(rise, building.double_run(overhang: 0)) { none } else { rise }
}

table yes_or_no(word: Str) -> Bool? {
  "yes" => true
  "no"  => false
  else  => none
}
