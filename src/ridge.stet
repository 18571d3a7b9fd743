// Counts the pieces that cap a roof's ridge and hips.
import ./layout
import ./order { Lot }
import ./pitch { level, slope_factor }
import ./roof { Roof }
import ./stock { Stock }

// There's a length for each line where two sides of the roof meet, and none is too short.
pub spec fn are_ridges_of(roof: Roof, ridges: [Int]) -> Bool {
  along = roof.building.length + 2 * roof.overhang
  across = roof.building.width + 2 * roof.overhang
  span = min(along, across)
  match roof.building.shape {
    :mono => ridges.size == 0
    :gable => ridges == [along]
    :hip => ridges.size >= 4
      and (every i in 0..4 { reaches_up_hip(ridges[i], span, slope_factor(roof.pitch)) })
      and if along == across {
        ridges.size == 4
      } else {
        ridges[4..] == [max(along, across) - span]
      }
  }
}

// A hip goes half of `span` along the eave, and up the slope that crosses as much on the level.
pub spec fn reaches_up_hip(length: Int, span: Int, factor: Int) -> Bool {
  opaque

  length >= 0
    and 4 * length * length * level * level
      >= span * span * level * level + span * factor * span * factor
}

// How far a row of ridge pieces reaches, when each overlaps the last by `lap`.
spec fn reach(count: Int, length: Int, lap: Int) -> Int { count * length - (count - 1) * lap }

// The pieces that one ridge takes. They span it, and one fewer wouldn't.
spec fn needed_for(ridge: Int, length: Int, lap: Int) -> Int {
  claim result >= 1
  claim if lap < length { reach(result, length, lap) >= ridge }
  claim result == 1 or reach(result - 1, length, lap) < ridge

  if ridge <= length or length <= lap { 1 } else { (ridge - lap - 1) / (length - lap) + 1 }
}

// Each ridge gets just the pieces that it needs, as long as `cap` if the truck allows.
pub spec fn are_caps_for(ridges: [Int], stock: Stock, caps: Lot) -> Bool {
  caps.length == min(stock.cap, stock.truck)
    and caps.count == ridges.sum(ridge => needed_for(ridge, caps.length, stock.end_lap))
}

// Each ridge and each hip gets whole pieces of its own, which overlap by the end lap.
pub fn caps(ridges: [Int], stock: Stock) -> Lot {
  claim are_caps_for(ridges, stock, result)

  length = min(stock.cap, stock.truck)
  count = ridges.sum(ridge => layout.count_to_span(ridge, length, length - stock.end_lap))
  Lot { count, length }
}
