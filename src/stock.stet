// The sheets that can be ordered, and how they're lapped and carried. Lengths are in millimeters.

pub const max_length = 30_000

pub type SheetWidth = Int where 300 <= it <= 2_000
pub type Length = Int where 1_000 <= it <= max_length

// It's 1 for sheets that needn't nest. One of 2 to 19 was probably meant as inches or centimeters.
pub type RibSpacing = Int where it == 1 or 20 <= it <= 2_000

// A smaller lap was probably meant as centimeters or corrugations.
pub type SideLap = Int where 20 <= it <= 500
pub type EndLap = Int where 50 <= it <= 500

// Typical figures, which a request can replace with its own mill's. A box profile has one edge
// that's shaped to go under and one to go over, so it can't be turned.
pub table Profile | width: SheetWidth | rib: RibSpacing | side_lap: SideLap | can_turn: Bool {
  corrugated      | 870               | 76              | 100               | true
  box             | 1070              | 250             | 60                | false
}

pub type LengthStep = Int where 1 <= it <= 3_000

// A mill that sells only `shortest`, `shortest` plus `step`, plus two steps, and so on, as far as
// `longest`. By default, that's as far as any truck allows.
pub data Mill { shortest: Length, step: LengthStep, longest: Length = max_length }

pub data Stock {
  profile: Profile,
  width: SheetWidth,  // from edge to edge, including the side lap
  rib: RibSpacing,
  side_lap: SideLap,
  can_turn: Bool,  // whether the ribs are the same when a sheet is turned end for end
  end_lap: EndLap = 150,
  truck: Length = 6_000,
  cap: Length = 2_000,  // of a ridge piece
  mill: Mill? = none,   // With none, a sheet can be ordered at any length.
} where rib + side_lap <= width and has_a_length(mill, truck)

pub fn has_a_length(mill: Mill?, truck: Length) -> Bool {
  if mill is some(sold) { sold.shortest <= min(sold.longest, truck) } else { true }
}

// The mill sells a sheet of this length, and the truck carries it.
pub spec fn is_sold(length: Int, stock: Stock) -> Bool {
  length <= stock.truck
    and if stock.mill is some(mill) {
      mill.shortest <= length <= mill.longest and (length - mill.shortest) % mill.step == 0
    }
}

pub fn Stock.typical(profile: Profile) -> Stock {
  Stock {
    profile,
    width: profile.width,
    rib: profile.rib,
    side_lap: profile.side_lap,
    can_turn: profile.can_turn,
  }
}

// The distance from one sheet's edge to the next one's. It's a whole number of ribs, or the two
// wouldn't nest where they overlap.
pub fn Stock.cover(self) -> Int {
  claim 1 <= result <= @width - @side_lap
  claim result % @rib == 0

  (@width - @side_lap) / @rib * @rib
}

pub fn Stock.longest_sheet(self) -> Length {
  claim is_sold(result, self)
  claim every length: Int {
    if is_sold(length, self) { length <= result }
  }

  mill = @mill else return @truck
  mill.length_at((min(mill.longest, @truck) - mill.shortest) / mill.step)
}

// The shortest sheet that can be ordered and is at least this long.
pub fn Stock.sheet_to_hold(self, length: Int) -> Int {
  proved require length <= @longest_sheet()

  claim is_sold(result, self) and result >= length
  claim every other: Int {
    if is_sold(other, self) and other >= length { other >= result }
  }

  if @mill is some(mill) { mill.round_up(length) } else { length }
}

// The length that's this many steps above the shortest.
pub fn Mill.length_at(self, steps: Int) -> Int { @shortest + steps * @step }

// The fewest steps that add at least `extra`.
pub fn Mill.steps_for(self, extra: Int) -> Int { max(extra, 0).ceil_div(@step) }

// The first of the mill's steps that's at least `length`, whether or not it sells one so long.
pub fn Mill.round_up(self, length: Int) -> Int { @length_at(@steps_for(length - @shortest)) }
