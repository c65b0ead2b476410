// The stash is the circle's list of fabrics, as the server sends it.
import locale
import ../../share/cloth { FabricId }
import ../../src/fabrics { ListedFabric }

pub fn by_name(take stash: List<ListedFabric>) -> List<ListedFabric> {
  locale.sort_by(edit stash, fabric => fabric.cloth.name)
  stash
}

// A fabric that's just been added may be in a block a moment before it's in `stash`.
pub fn fabric_name(stash: [ListedFabric], id: FabricId) -> Text {
  stash.first_where(fabric => fabric.id == id)?.cloth.name else "A new fabric"
}
