// What a merge does to a block, and so to a quilt.
import ../share/block { Block, Design, Edges, Piece }
import ../share/cloth { FabricId }
import ../share/layout { Layout, Spot }

// The fabric `from` goes, and `into` takes its place.
pub data Merge { from: FabricId, into: FabricId }

// Each of these gives what something is once the merge has been made.
fn Merge.fabric(self, id: FabricId) -> FabricId {
  if id == @from { @into } else { id }
}

pub fn Merge.edges(self, edges: Edges) -> Edges {
  Edges { top, right, bottom, left } = edges
  Edges { top: @fabric(top), right: @fabric(right), bottom: @fabric(bottom), left: @fabric(left) }
}

pub fn Merge.design(self, design: Design) -> Design {
  Design { ..design, edges: @edges(design.edges), center: @fabric(design.center) }
}

fn Merge.piece(self, piece: Piece) -> Piece {
  Piece { ..piece, block: Block { ..piece.block, design: @design(piece.block.design) } }
}

pub fn Merge.layout(self, layout: Layout) -> Layout {
  claim every spot: Spot {
    result.pieces.get(spot) == layout.pieces.get(spot).map(it => @piece(it))
  }

  var merged = Layout { grid: layout.grid }
  for spot, piece in layout.pieces {
    invariant every it: Spot {
      merged.pieces.get(it)
        == if _rest.has(it) { none } else { layout.pieces.get(it).map(was => @piece(was)) }
    }

    merged.pieces[spot] = @piece(piece)
  }

  merged
}
