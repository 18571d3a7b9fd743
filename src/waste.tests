import ./order
import ./plan { Plan }
import ./roof { Building, Roof }

// Each sheet is a meter wide, and covers 900 mm.
const meter_wide = Stock {
  profile: :corrugated,
  width: 1000,
  rib: 100,
  side_lap: 100,
  can_turn: true,
}

fn waste_of(roof: Roof, stock: Stock) -> Int {
  roof_plan = Plan.new(roof, stock)
  order.total_length(order.tally(roof_plan.sheets)) * stock.width - roof_plan.laid_area
}

test "a rectangle wastes only what hangs past its far edge" {
  (length, waste) = each((2800, 0), (2700, 100 * (8000 + 150)))
  building = Building { shape: :mono, length, width: 8000 }
  expect waste_of(Roof { building, pitch: 0, overhang: 0 }, meter_wide) == waste
}

// Each face is a triangle of a quarter of a square meter, and takes a sheet of twice that.
test "a pyramid wastes the corners of its sheets" {
  building = Building { shape: :hip, length: 1000, width: 1000 }
  pyramid = Roof { building, pitch: 0, overhang: 0 }
  expect waste_of(pyramid, Stock { ..meter_wide, can_turn: false }) == 1_000_000
}

test "using offcuts more than halves a hip roof's waste" {
  building = Building { shape: :hip, length: 8000, width: 6000 }
  house = Roof { building, pitch: 300, overhang: 600 }
  expect 2 * waste_of(house, meter_wide) < waste_of(house, Stock { ..meter_wide, can_turn: false })
}
