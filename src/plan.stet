// Puts the steps together for a whole roof.
import ./cover { covers, covers_roof }
import ./cutting
import ./layout { Piece }
import ./order { Lot }
import ./packing { Sheet, is_shortest, is_usable_sheet, times_in_sheets }
import ./ridge { are_caps_for, are_ridges_of }
import ./roof { Face, Roof }
import ./stock { Stock }
import ./waste

// This bounds the work for one request. A gable roof of 100 m by 100 m takes about 3,000.
const max_places = 10_000

pub data TooManySheets {}

pub type Plan {
  pub readonly roof: Roof,
  pub readonly stock: Stock,
  pub readonly faces: List<Face>,
  pub readonly pieces: List<Piece>,
  pub readonly sheets: List<Sheet>,
  pub readonly ridges: List<Int>,
  pub readonly caps: Lot,
  pub readonly laid_area: Int,  // in square millimeters
}
  claim covers_roof(@pieces, @roof, @stock)
  claim every face in @faces { covers(@pieces, face, @stock) }
  claim every piece in @pieces { piece.x % @stock.rib == 0 }
  claim every piece: Piece { times_in_sheets(@sheets, piece) == @pieces.count_of(piece) }
  claim every sheet in @sheets {
    is_usable_sheet(sheet, @stock) and is_shortest(sheet, @stock)
  }
  claim are_ridges_of(@roof, @ridges) and are_caps_for(@ridges, @stock, @caps)
  claim @caps.length <= @stock.truck

pub fn Plan.new(roof: Roof, stock: Stock) -> Plan {
  claim fails == (places(roof, stock) > max_places)
  claim if succeeds {
    result.roof == roof and result.faces == roof.faces() and result.stock == stock
  }

  if places(roof, stock) > max_places { fail TooManySheets {} }

  faces = roof.faces()
  var pieces = List<Piece>()
  for face in faces { pieces.append(layout.lay(face, stock)) }

  // The proof is much slower without this step.
  proof cover.faces_stand_for_roof(pieces, faces, roof, stock)

  sheets = packing.pack(cutting.pair_up(pieces, stock), stock)
  laid_area = waste.laid_area(faces, pieces, stock)
  ridges = roof.ridges()
  Plan { roof, stock, faces, pieces, sheets, ridges, caps: ridge.caps(ridges, stock), laid_area }
}

// The most pieces that a roof can take, which is known without laying them.
pub fn places(roof: Roof, stock: Stock) -> Int {
  roof.faces().sum(face => layout.places(face, stock))
}

// In square millimeters.
pub fn Plan.roof_area(self) -> Int { @faces.sum(face => face.area()) }
