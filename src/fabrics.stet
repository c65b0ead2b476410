// The circle's fabrics, which every block's edges are chosen from.
import calls { Edit, Seen }
import server/backend { User }
import ../share/cloth { Cloth, FabricId }
import ./naming
import ./state { Fabric, State, viewer_of }

pub data ListedFabric { key id: FabricId, cloth: Cloth, block_count: Int, may_change: Bool }

export query list(user: User, db: State) -> List<ListedFabric> {
  viewer = viewer_of(user)
  db.all_fabrics(viewer).map((id, fabric) => ListedFabric {
    id,
    cloth: fabric.cloth,
    block_count: db.count_blocks_with(viewer, id),
    may_change: viewer.may_change(fabric.added_by) and not db.is_locked_for(viewer, id),
  })
}

export mutation add(user: User, edit db: State, cloth: Cloth) -> FabricId {
  viewer = viewer_of(user)
  naming.check_new(:fabric, cloth.name, db.count_fabrics_named(viewer, cloth.name) > 0)
  db.add_fabric(Fabric { added_by: viewer.id, cloth })
}

export mutation update(user: User, edit db: State, id: FabricId, change: Edit<Cloth>) -> Cloth {
  viewer = viewer_of(user)
  saved = db.fabric_to_change(viewer, id)
  if db.is_locked_for(viewer, id) {
    fail calls.forbidden(
      "That fabric is in someone else's block or a finished quilt. Ask a coordinator to change it."
    )
  }

  cloth = change.over(saved.cloth)
  db.put_fabric(id, Fabric { ..saved, cloth })
  if cloth.name != saved.cloth.name {
    naming.check_new(:fabric, cloth.name, db.count_fabrics_named(viewer, cloth.name) > 1)
  }

  cloth
}

export mutation remove(user: User, edit db: State, id: FabricId, seen: Seen<Cloth>) {
  viewer = viewer_of(user)
  seen.check_unchanged(db.fabric_to_change(viewer, id).cloth)
  count = db.count_blocks_with(viewer, id)
  if count > 0 {
    fail calls.invalid(
      "That fabric is in {count.with_noun("block", "blocks")}, so it can't be removed."
    )
  }

  db.remove_fabric(id)
}
