// Every reason for which a request can be refused, and the reply that gives it.

// A Text is the name of the field that's at fault.
pub type Refusal =
  | missing(Text)
  | invalid(Text)
  | repeated(Text)
  | unknown(Text)
  | malformed
  | pitch_and_rise
  | no_cover
  | no_length
  | too_many_sheets
  | pad

pub fn Refusal.words(self) -> Text {
  match self {
    :missing(name) => "missing {name}"
    :invalid(name) => "invalid {name}"
    :repeated(name) => "repeated {name}"
    :unknown(name) => "unknown {name}"
    :malformed => "malformed"
    :pitch_and_rise => "pitch-and-rise"
    :no_cover => "no-cover"
    :no_length => "no-length"
    :too_many_sheets => "too-many-sheets"
    :pad => "pad"
  }
}

pub fn Refusal.reply(self, id: Str) -> Text { "ERR {id} {@words()}\n" }
