// A block, and what turning it does to its edges.
import ./cloth { FabricId, Title }

// These go clockwise.
pub table Side | label: Str {
  top          | "Top"
  right        | "Right"
  bottom       | "Bottom"
  left         | "Left"
}

// `quarters` counts clockwise.
pub table Turn | quarters: Int | label: Str {
  as_made      | 0             | "as made"
  right        | 1             | "turned right"
  half         | 2             | "upside down"
  left         | 3             | "turned left"
}

pub data Edges { top: FabricId, right: FabricId, bottom: FabricId, left: FabricId }

pub fn Edges.on(self, side: Side) -> FabricId {
  match side {
    :top => @top
    :right => @right
    :bottom => @bottom
    :left => @left
  }
}

pub fn Edges.has(self, fabric: FabricId) -> Bool {
  claim result == (any side: Side { @on(side) == fabric })

  @top == fabric or @right == fabric or @bottom == fabric or @left == fabric
}

pub fn Edges.turned(self, turn: Turn) -> Edges {
  // Each edge moves one side clockwise for each quarter of the turn.
  claim every from: Side {
    every to: Side {
      if Int(to) == (Int(from) + turn.quarters) % 4 { result.on(to) == @on(from) }
    }
  }

  match turn {
    :as_made => self
    :right => Edges { top: @left, right: @top, bottom: @right, left: @bottom }
    :half => Edges { top: @bottom, right: @left, bottom: @top, left: @right }
    :left => Edges { top: @right, right: @bottom, bottom: @left, left: @top }
  }
}

// The pattern only changes how a block is drawn. A picture is drawn on a plain patch, in a frame.
pub table Pattern | label: Str  | is_picture: Bool {
  hourglass       | "Hourglass" | false
  window          | "Window"    | false
  diamond         | "Diamond"   | false
  star            | "Star"      | false
  pinwheel        | "Pinwheel"  | false
  flower          | "Flower"    | false
  heart           | "Heart"     | true
  house           | "House"     | true
  tree            | "Tree"      | true
  sailboat        | "Sailboat"  | true
}

// All that a member records about a block. The edges are as it was made, before any turn.
pub data Design { name: Title, pattern: Pattern, edges: Edges, center: FabricId, is_upright: Bool }

pub spec fn Design.is_made_with(self, fabric: FabricId) -> Bool {
  @center == fabric or (any side: Side { @edges.on(side) == fabric })
}

pub fn Design.may_take(self, turn: Turn) -> Bool {
  claim result == (not @is_upright or turn.quarters == 0)

  turn is :as_made or not @is_upright
}

pub fn Design.turns(self) -> List<Turn> {
  claim every turn: Turn { result.has(turn) == (turn is :as_made or not @is_upright) }

  Turn.all.filter(turn => @may_take(turn))
}

// `maker` is a name.
pub data Block { key id: Text, maker: Text, design: Design }

// A block as it lies in a quilt.
pub data Piece { block: Block, turn: Turn }

// The claims about clashes go by this too, so it spells out where each edge ends up.
pub fn Piece.edges(self) -> Edges {
  spec made = @block.design.edges
  claim (result.top, result.right, result.bottom, result.left) == match @turn {
    :as_made => (made.top, made.right, made.bottom, made.left)
    :right => (made.left, made.top, made.right, made.bottom)
    :half => (made.bottom, made.left, made.top, made.right)
    :left => (made.right, made.bottom, made.left, made.top)
  }

  @block.design.edges.turned(@turn)
}
