// How the page words places and clashes.
import ../../share/cloth { FabricId }
import ../../share/layout { Clash, Spot }
import ../../src/fabrics { ListedFabric }

pub fn place_name(spot: Spot) -> Text { "Row {spot.row}, column {spot.column}" }

// A fabric that's just been added may be in a block a moment before it's in `stash`.
pub fn fabric_name(stash: [ListedFabric], id: FabricId) -> Text {
  stash.first_where(fabric => fabric.id == id)?.cloth.name else "A new fabric"
}

pub fn seam_name(clash: Clash) -> Text {
  (first, second) = (clash.first, clash.second)
  if first.row == second.row {
    "in row {first.row}, between columns {first.column} and {second.column}"
  } else {
    "in column {first.column}, between rows {first.row} and {second.row}"
  }
}
