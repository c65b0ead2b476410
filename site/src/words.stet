// How the page words places and fabrics.
import ../../share/cloth { FabricId }
import ../../share/layout { Spot }
import ../../src/fabrics { ListedFabric }

pub fn place_name(spot: Spot) -> Text { "Row {spot.row}, column {spot.column}" }

// A fabric that's just been added may be in a block a moment before it's in `stash`.
pub fn fabric_name(stash: [ListedFabric], id: FabricId) -> Text {
  stash.first_where(fabric => fabric.id == id)?.cloth.name else "A new fabric"
}
