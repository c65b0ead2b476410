// How the page words fabrics.
import ../../share/cloth { FabricId }
import ../../src/fabrics { ListedFabric }

// A fabric that's just been added may be in a block a moment before it's in `stash`.
pub fn fabric_name(stash: [ListedFabric], id: FabricId) -> Text {
  stash.first_where(fabric => fabric.id == id)?.cloth.name else "A new fabric"
}
