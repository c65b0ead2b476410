// The circle's fabrics, which every block's edges are chosen from.
import server/backend { User }
import ../share/cloth { Cloth }
import ./state { State, viewer_of }

pub data ListedFabric { key id: Text, cloth: Cloth }

export query list(user: User, db: State) -> List<ListedFabric> {
  db.all_fabrics(viewer_of(user)).map((id, fabric) => ListedFabric { id, cloth: fabric.cloth })
}
