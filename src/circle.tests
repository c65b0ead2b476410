// The circle that most scenes start from, in which Ann and Bo work on a quilt called Spring.
import calls { Edit, ExportCall, Seen }
import test_tabs { BrowserTab }
import server/scenarios { TestClient }
import ../share/block { Block, Design, Edges, Piece, Turn }
import ../share/cloth { Cloth, FabricId }
import ../share/layout { Layout, Line, Spot, at }
import ../share/steps { Pick, steps_between }
import ../share/trade { Terms, block_named }
import ./account { coordinator, signed_in }
import ./arranging { placing }
import ./blocks { add_block, add_nine_fabrics, correcting, design_of }
import ./fabrics { solid }
import ./merge { Merge }
import ./merging { Preview }
import ./notes
import ./people { invited }
import ./planning { plan_for, start_quilt }
import ./quilts
import ./state { Request }
import ./trades { ListedRequest }

// Cora is the coordinator. `ids` has the blocks that `record` has added, by name.
pub data Circle {
  ann: TestClient,
  bo: TestClient,
  cora: TestClient,
  quilt: Text,
  ids: Map<Text, Text> = Map(),
}

pub fn Circle.id(self, name: Str) -> Text { @ids.get(name) else panic("there's no {name}") }

pub fn Circle.pick(self, name: Str, turn: Turn = :as_made) -> Pick {
  Pick { block_id: @id(name), turn }
}

pub fn Circle.open(self, member: TestClient) -> BrowserTab { member.open_tab("/quilts/{@quilt}") }

pub fn Circle.edit_block(self, member: TestClient, name: Str) -> BrowserTab {
  member.open_tab("/blocks/{@id(name)}/edit")
}

fn Circle.member(self, name: Str) -> TestClient {
  match name {
    "Ann" => @ann
    "Bo" => @bo
    "Coordinator" => @cora
    else => signed_in(name)
  }
}

pub fn Circle.arranger_of(self, spot: Spot) -> TestClient {
  row = copy @cora.send(Server.quilts.one(@quilt)).rows[spot.row - 1]
  @member(row.arranger else panic("nobody arranges that row"))
}

// ## Ways to start

fn gather(columns: Line, arrangers: [Str]) -> Circle {
  ((ann, _), (bo, _)) = (invited("Ann"), invited("Bo"))
  Circle { ann, bo, cora: coordinator(), quilt: start_quilt(columns, arrangers) }
}

// Fabrics are numbered as they're added, so a block's edges can be given as four digits.
fn add_fabrics(member: TestClient, names: [Text]) {
  for name in names { _ = member.send(Server.fabrics.add(solid(name))) }
}

pub fn Circle.record(edit self, maker: TestClient, design: Design) {
  @ids[design.name] = maker.send(Server.blocks.add(design))
}

// There are two rows of three empty places, nine fabrics and no blocks.
pub fn start_empty() -> Circle {
  circle = gather(3, ["Ann", "Bo"])
  add_nine_fabrics(circle.ann)
  circle
}

pub const four_fabrics: List<Text> = ["Red", "Blue", "Green", "Gold"]

pub fn heart(digits: Int = 1111) -> Design {
  Design { ..design_of(digits), name: "Heart", center: 4 }
}

pub fn star(digits: Int = 2222) -> Design {
  Design { ..design_of(digits), name: "Star", center: 4 }
}

// One member's work depends on another's. The only row is Ann's. It has her Heart, and then Bo's
// Star, which is turned right so that its bottom edge lies on the left. Bo added the fabrics.
pub fn start_one_row() -> Circle {
  var circle = gather(2, ["Ann"])
  add_fabrics(circle.bo, four_fabrics)
  circle.record(copy circle.ann, heart())
  circle.record(copy circle.bo, star())
  circle.place(at(1, 1), "Heart")
  circle.place(at(1, 2), "Star", :right)
  circle
}

// Ann's row has Heart and Star, and Bo's has Tree and an empty place. Boat is in the basket, and
// doesn't fit there. Dot, who has no row, made all four.
pub fn start_trading() -> Circle {
  var circle = gather(2, ["Ann", "Bo"])
  (dot, _) = invited("Dot")
  add_fabrics(dot, four_fabrics)
  for name in ["Heart", "Star", "Tree", "Boat"] { circle.record(dot, block_named(name).design) }
  circle.place(at(1, 1), "Heart")
  circle.place(at(1, 2), "Star")
  circle.place(at(2, 1), "Tree")
  circle
}

pub const navy = 1
pub const cream = 2
pub const indigo = 3
pub const red = 4
pub const gold = 5
pub const green = 6

// One cloth is listed twice, as Navy and Indigo. Ann's row has Star, turned right, and Heart. Bo's
// has Tree and an empty place. Boat is in the basket. Ann made all four.
pub fn start_twice_listed() -> Circle {
  var circle = gather(2, ["Ann", "Bo"])
  add_fabrics(circle.ann, ["Navy", "Cream"])
  add_fabrics(circle.bo, ["Indigo", "Red", "Gold", "Green"])
  for (name, digits, center) in [
    ("Star", 1456, red),
    ("Heart", 4453, red),
    ("Tree", 6166, cream),
    ("Boat", 4463, navy),
  ] {
    design = Design { ..design_of(digits, is_upright: name != "Star"), name, center }
    circle.record(copy circle.ann, design)
  }

  circle.place(at(1, 1), "Star", :right)
  circle.place(at(1, 2), "Heart")
  circle.place(at(2, 1), "Tree")
  circle
}

// ## Changing things

// Its arranger puts a block in an empty place, and agrees to no clash.
pub fn Circle.place(self, spot: Spot, name: Str, turn: Turn = :as_made) {
  @arranger_of(spot).send(placing(@quilt, spot, @id(name), turn))
}

// The same, with a new block of Ann's that's named after its edges.
pub fn Circle.place_new(self, spot: Spot, digits: Int, turn: Turn = :as_made) {
  @arranger_of(spot).send(placing(@quilt, spot, add_block(@ann, digits), turn))
}

// Its arranger replaces whatever is there, or empties the place, and agrees to any clash.
pub fn Circle.lay(self, spot: Spot, name: Str?, turn: Turn = :as_made) {
  before = @layout()
  after = before.with_piece(spot, name.map(it => Piece { block: @block(it), turn }))
  steps = steps_between(before, after)
  @arranger_of(spot).send(Server.arranging.arrange(@quilt, steps, after.clashes()))
}

// Its maker corrects it, and agrees to any clash.
pub fn Circle.correct(self, name: Str, change: fn(edit Design)) {
  was = @block(name)
  var now = copy was.design
  change(edit now)
  maker = @member(was.maker)
  _ = maker.send(correcting(maker, was.id, was.design, now))
}

pub fn Circle.change_fabric(self, id: FabricId, change: fn(edit Cloth)) {
  was = @cora.send(Server.fabrics.list()).first_where(it => it.id == id)?.cloth
    else panic("it's listed")
  var now = copy was
  change(edit now)
  _ = @cora.send(Server.fabrics.update(id, Edit.of(was, now)))
}

// Cora agrees to lose any block in `ids` that this cuts off.
pub fn Circle.replan(self, columns: Line, arrangers: [Str], name: Str = "Spring") {
  was = @cora.send(Server.planning.plan_of(@quilt))
  var now = plan_for(columns, arrangers)
  now.name = name
  _ = @cora.send(Server.planning.update(@quilt, @ids.values(), Edit.of(was, now)))
}

// Adds a quilt whose one row is Cora's, and is full of new blocks. This returns the same circle,
// with that in place of Spring.
pub fn Circle.add_quilt(self, name: Str, row: [Int], center: FabricId = red) -> Circle {
  var plan = plan_for(row.size, ["cora"])
  plan.name = name
  quilt = @cora.send(Server.planning.start(plan))
  for index, digits in row {
    id = @cora.send(Server.blocks.add(Design { ..design_of(digits), center }))
    @cora.send(placing(quilt, at(1, index + 1), id))
  }

  Circle { ..self, quilt }
}

// The call that finishes the quilt as it is now.
pub fn Circle.finishing(self) -> ExportCall<()> {
  Server.planning.finish(@quilt, Seen.of(@layout()))
}

pub fn Circle.finish(self) { @cora.send(@finishing()) }
pub fn Circle.reopen(self) { @cora.send(Server.planning.reopen(@quilt)) }

// ## Reading back

pub fn Circle.layout(self) -> Layout { @cora.send(Server.quilts.one(@quilt)).layout }

pub fn Circle.basket(self) -> List<Block> { @cora.send(Server.arranging.basket()) }

// The name of the block at each place, in reading order, with "-" for an empty one.
pub fn Circle.names(self) -> Text {
  layout = @layout()
  layout.grid.spots()
    .map(spot => Text(layout.pieces.get(spot)?.block.design.name else "-"))
    .join(" ")
}

// The same with each block's turn, and then what's in the basket.
pub fn Circle.arrangement(self) -> Text {
  layout = @layout()
  places = layout.grid.spots().map(spot => layout.pieces.get(spot).map(name_and_turn) else "-")
  basket = @basket().map(block => " {block.design.name}")
  "{places.join(", ")} |{basket.join(",")}"
}

fn name_and_turn(piece: Piece) -> Text {
  name = piece.block.design.name
  if piece.turn is :as_made { name } else { "{name} {piece.turn.label}" }
}

pub fn Circle.block(self, name: Str) -> Block { @cora.send(Server.blocks.to_edit(@id(name))).block }

// Each block's edges as it was made, and then its middle, with the oldest first.
pub fn Circle.designs(self) -> Text {
  @cora.send(Server.blocks.list())
    .reversed()
    .map(it => {
      Design { name, edges: Edges { top, right, bottom, left }, center, .. } = it.block.design
      "{name} {top}{right}{bottom}{left} {center}"
    })
    .join(", ")
}

// Each fabric's name and count of blocks.
pub fn Circle.fabrics(self) -> List<Text> {
  @cora.send(Server.fabrics.list()).map(it => "{it.cloth.name} {it.block_count}")
}

// Each note after its author's name, with the oldest first.
pub fn Circle.notes(self) -> List<Text> {
  @cora.send(Server.notes.list(@quilt)).reversed().map(it => "{it.author}: {it.text}")
}

pub fn Circle.requests(self) -> List<ListedRequest> { @cora.send(Server.trades.list(@quilt)) }
pub fn Circle.holds(self) -> List<Text> { @requests().map(it => it.hold else "") }

// ## Trading

// The arrangement that `start_trading` gives.
pub const untraded = "Heart, Star, Tree, - | Boat"

// A block that lies as made would come to Bo's empty place, with Boat in return.
pub fn Circle.for_boat(self, name: Str, turn: Turn = :as_made) -> Terms {
  (other, _) = @layout().pieces
      .map((spot, it) => (spot, it.block.id))
      .first_where(it => it.1 == @id(name))
    else panic("it's placed")
  Terms {
    own: at(2, 2),
    got: @pick(name, turn),
    other,
    given: @pick("Boat"),
    own_was: none,
    other_was: :as_made,
  }
}

// Bo's Tree for Ann's Star, turned right.
pub fn Circle.tree_for_star(self) -> Terms {
  Terms { ..@for_boat("Star", :right), own: at(2, 1), given: @pick("Tree"), own_was: :as_made }
}

pub fn Circle.proposing(self, member: TestClient, terms: Terms) -> ExportCall<()> {
  rows = member.send(Server.quilts.one(@quilt)).rows
  Server.trades.propose(@quilt, terms, Seen.of(rows[min(terms.other.row, rows.size) - 1]))
}

// Bo asks for this trade.
pub fn Circle.ask(self, terms: Terms) -> Seen<Request> {
  @bo.send(@proposing(@bo, terms))
  Seen.of(
    @requests().first_where(it => it.request.terms == terms)?.request else panic("it's listed")
  )
}

pub fn Circle.ask_for_star(self) -> Seen<Request> { @ask(@for_boat("Star", :right)) }

// ## Merging

const navy_into_indigo = Merge { from: navy, into: indigo }

// The designs that `start_twice_listed` gives, before that merge and after it.
pub const unmerged = "Star 1456 4, Heart 4453 4, Tree 6166 2, Boat 4463 1"
pub const merged = "Star 3456 4, Heart 4453 4, Tree 6366 2, Boat 4463 3"

pub fn Circle.preview(self, merge: Merge = navy_into_indigo) -> Preview {
  @cora.send(Server.merging.preview(merge))
}

// Cora's yes to what she's shown now.
pub fn Circle.agreeing(self, merge: Merge = navy_into_indigo) -> ExportCall<()> {
  Server.merging.confirm(Seen.of(@preview(merge).decision))
}

pub fn Circle.merge(self, merge: Merge = navy_into_indigo) { @cora.send(@agreeing(merge)) }

pub fn merge_note(clashes: Str) -> Text {
  "Coordinator: I merged Navy into Indigo. This quilt has {clashes}."
}
