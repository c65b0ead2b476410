// The circle that the tests of merging start from, which has one cloth listed as Navy and Indigo.
import calls { Edit, ExportCall, Seen }
import test_tabs { BrowserTab }
import server/scenarios { TestClient }
import ../share/block { Design, Edges }
import ../share/cloth { Cloth, FabricId }
import ../share/layout { at }
import ./account { coordinator }
import ./arranging { placing }
import ./blocks { correcting, design_of }
import ./fabrics { solid }
import ./merging { Merge, Preview }
import ./notes
import ./people { invited }
import ./planning { plan_for, start_quilt }
import ./quilts

// These are their ids, so a block's edges can be given as four digits.
pub const navy = 1
pub const cream = 2
pub const indigo = 3
pub const red = 4
pub const gold = 5
pub const green = 6

pub const the_merge = Merge { from: navy, into: indigo }

// Spring has two columns. Ann's row has Star, turned right, and Heart. Bo's has Tree and an empty
// place. Boat is in the basket. Ann made all four, and `ids` has them by name.
pub data Circle {
  ann: TestClient,
  bo: TestClient,
  cora: TestClient,
  quilt: Text,
  ids: Map<Text, Text> = Map(),
}

pub fn start_circle() -> Circle {
  ((ann, _), (bo, _)) = (invited("Ann"), invited("Bo"))
  for name in ["Navy", "Cream"] { _ = ann.send(Server.fabrics.add(solid(name))) }
  for name in ["Indigo", "Red", "Gold", "Green"] { _ = bo.send(Server.fabrics.add(solid(name))) }
  var circle = Circle { ann, bo, cora: coordinator(), quilt: start_quilt(2, ["Ann", "Bo"]) }
  for (name, digits, center) in [
    ("Star", 1456, red),
    ("Heart", 4453, red),
    ("Tree", 6166, cream),
    ("Boat", 4463, navy),
  ] {
    design = Design { ..design_of(digits, is_upright: name != "Star"), name, center }
    circle.ids[name] = circle.ann.send(Server.blocks.add(design))
  }

  circle.ann.send(placing(circle.quilt, at(1, 1), circle.id("Star"), :right))
  circle.ann.send(placing(circle.quilt, at(1, 2), circle.id("Heart")))
  circle.bo.send(placing(circle.quilt, at(2, 1), circle.id("Tree")))
  circle
}

pub fn Circle.id(self, name: Str) -> Text { @ids.get(name) else panic("there's no {name}") }

pub fn Circle.open(self, member: TestClient) -> BrowserTab { member.open_tab("/quilts/{@quilt}") }

pub fn Circle.preview(self, merge: Merge = the_merge) -> Preview {
  @cora.send(Server.merging.preview(merge))
}

// ## Changing things

// The coordinator's yes to what she's shown now.
pub fn Circle.agreeing(self, merge: Merge = the_merge) -> ExportCall<()> {
  Server.merging.confirm(Seen.of(@preview(merge).decision))
}

pub fn Circle.merge(self, merge: Merge = the_merge) { @cora.send(@agreeing(merge)) }

pub fn Circle.change_fabric(self, id: FabricId, change: fn(edit Cloth)) {
  was = @cora.send(Server.fabrics.list()).first_where(it => it.id == id)?.cloth
    else panic("it's listed")
  var now = copy was
  change(edit now)
  _ = @cora.send(Server.fabrics.update(id, Edit.of(was, now)))
}

pub fn Circle.lay_boat(self) { @bo.send(placing(@quilt, at(2, 2), @id("Boat"))) }

// Ann agrees to any clash.
pub fn Circle.correct(self, name: Str, change: fn(edit Design)) {
  was = @ann.send(Server.blocks.to_edit(@id(name))).block.design
  var now = copy was
  change(edit now)
  _ = @ann.send(correcting(@ann, @id(name), was, now))
}

// Adds a quilt whose one row is the coordinator's, and is full of new blocks. Returns its id.
pub fn Circle.add_quilt(self, name: Str, row: [Int], center: Int = red) -> Text {
  var plan = plan_for(row.size, ["cora"])
  plan.name = name
  quilt = @cora.send(Server.planning.start(plan))
  for index, digits in row {
    id = @cora.send(Server.blocks.add(Design { ..design_of(digits), center }))
    @cora.send(placing(quilt, at(1, index + 1), id))
  }

  quilt
}

pub fn Circle.finish(self, quilt: Str) {
  @cora.send(Server.planning.finish(quilt, Seen.of(@cora.send(Server.quilts.one(quilt)).layout)))
}

// ## Reading back

pub const unmerged = "Star 1456 4, Heart 4453 4, Tree 6166 2, Boat 4463 1"
pub const merged = "Star 3456 4, Heart 4453 4, Tree 6366 2, Boat 4463 3"

// Each block's edges as it was made, and then its middle, with the oldest first.
pub fn Circle.blocks(self) -> Text {
  @bo.send(Server.blocks.list())
    .reversed()
    .map(it => {
      Design { name, edges: Edges { top, right, bottom, left }, center, .. } = it.block.design
      "{name} {top}{right}{bottom}{left} {center}"
    })
    .join(", ")
}

// Each fabric's name and count of blocks.
pub fn Circle.fabrics(self) -> List<Text> {
  @bo.send(Server.fabrics.list()).map(it => "{it.cloth.name} {it.block_count}")
}

pub fn Circle.notes(self, quilt: Str) -> List<Text> {
  @bo.send(Server.notes.list(quilt)).reversed().map(it => "{it.author}: {it.text}")
}

pub fn merge_note(clashes: Str) -> Text {
  "Coordinator: I merged Navy into Indigo. This quilt has {clashes}."
}
