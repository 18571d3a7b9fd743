// What the dealer sells, and how it has to be lapped and carried. Lengths are in millimeters.

pub type SheetWidth = Int where 300 <= it <= 2_000
pub type RibSpacing = Int where 1 <= it <= 2_000
pub type Length = Int where 1_000 <= it <= 30_000

// A smaller lap was probably meant as centimeters or corrugations.
pub type SideLap = Int where 20 <= it <= 500
pub type EndLap = Int where 50 <= it <= 500

// Typical figures, which a request can replace with its own mill's. A box profile has one edge
// that's shaped to go under and one to go over, so it can't be turned.
pub table Profile | width: SheetWidth | rib: RibSpacing | side_lap: SideLap | can_turn: Bool {
  corrugated      | 870               | 76              | 100               | true
  box             | 1070              | 250             | 60                | false
}

pub data Stock {
  profile: Profile,
  width: SheetWidth,  // from edge to edge, including the side lap
  rib: RibSpacing,
  side_lap: SideLap,
  can_turn: Bool,  // whether the ribs are the same when a sheet is turned end for end
  end_lap: EndLap = 150,
  truck: Length = 6_000,
  cap: Length = 2_000,  // of a ridge piece
} where rib + side_lap <= width

pub fn Stock.typical(profile: Profile) -> Stock {
  Stock {
    profile,
    width: profile.width,
    rib: profile.rib,
    side_lap: profile.side_lap,
    can_turn: profile.can_turn,
  }
}

// The distance from one sheet's edge to the next one's. It's a whole number of ribs, or the two
// wouldn't nest where they overlap.
pub fn Stock.cover(self) -> Int {
  claim 1 <= result <= @width - @side_lap
  claim result % @rib == 0

  (@width - @side_lap) / @rib * @rib
}
