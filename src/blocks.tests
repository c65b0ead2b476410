import calls { ExportCall }
import test_tabs { BrowserTab, css, role }
import server/scenarios { TestClient }
import ../share/layout { at, block_of }
import ./account { coordinator }
import ./arranging { placing }
import ./circle { start_empty }
import ./fabrics { solid }
import ./main { play }
import ./people { invited }

with scenarios, test_tabs

// Adds fabrics 1 to 9, so that a test can give a block's edges as four digits.
pub fn add_nine_fabrics(member: TestClient) {
  for name in ["Red", "Blue", "Gold", "Green", "Plum", "Gray", "Pink", "Teal", "Brown"] {
    _ = member.send(Server.fabrics.add(solid(name)))
  }
}

pub fn design_of(digits: Int, is_upright: Bool = false) -> Design {
  block_of(digits, is_upright).design
}

pub fn add_block(maker: TestClient, digits: Int, is_upright: Bool = false) -> Text {
  maker.send(Server.blocks.add(design_of(digits, is_upright)))
}

// A correction that accepts the clashes that the member is now warned of.
pub fn correcting(member: TestClient, id: Str, was: Design, now: Design) -> ExportCall<Design> {
  accepted = member.send(Server.blocks.warnings(id, now)).map(warning => copy warning.about)
  Server.blocks.update(id, accepted, Edit.of(was, now))
}

test "everyone sees a block, but only its maker or a coordinator can change it" {
  play(() => {
    ((ann, _), (bo, _), cora) = (invited("ann"), invited("bo"), coordinator())
    add_nine_fabrics(ann)
    id = add_block(ann, 1234)
    listed = copy bo.send(Server.blocks.list())[0]
    expect listed.block.maker == "ann" and not listed.is_mine and not listed.may_change

    correction = Server.blocks.update(id, [], Edit.of(design_of(1234), design_of(1235)))
    removal = Server.blocks.remove(id, Seen.of(design_of(1234)))
    expect bo.send(Server.blocks.to_edit(id)) fails e and e.kind is :forbidden
    expect bo.send(Server.blocks.warnings(id, design_of(1235))) fails e and e.kind is :forbidden
    expect bo.send(correction) fails e and e.kind is :forbidden
    expect bo.send(removal) fails e and e.kind is :forbidden

    _ = cora.send(correction)
    expect ann.send(Server.blocks.to_edit(id)).block.maker == "ann"
    expect ann.send(removal) fails e and e.code == "changed_elsewhere"
    ann.send(Server.blocks.remove(id, Seen.of(design_of(1235))))
    expect bo.send(Server.blocks.list()).is_empty()
  })
}

test "a fabric can't be removed while it's on any edge of a block, or in its middle" {
  play(() => {
    (ann, _) = invited("ann")
    add_nine_fabrics(ann)
    _ = add_block(ann, 2345)
    for fabric in ann.send(Server.fabrics.list())[..5] {
      expect fabric.block_count == 1
      expect ann.send(Server.fabrics.remove(fabric.id, Seen.of(fabric.cloth))) fails e
        and e.message == "That fabric is in 1 block, so it can't be removed."
    }
  })
}

test "a block can't be given a fabric that has been removed" {
  play(() => {
    (ann, _) = invited("ann")
    add_nine_fabrics(ann)
    id = add_block(ann, 1111)
    expect ann.send(Server.fabrics.list())[0].block_count == 1
    ann.send(Server.fabrics.remove(2, Seen.of(solid("Blue"))))
    expect add_block(ann, 1211) fails e and e.message.contains("has just been removed")
    expect ann.send(Server.blocks.update(id, [], Edit.of(design_of(1111), design_of(1112)))) fails e
      and e.message.contains("has just been removed")
  })
}

test "a placed block can be corrected, but not removed, or made upright while it's turned" {
  play(() => {
    circle = start_empty()
    id = add_block(circle.bo, 1234)
    circle.ann.send(placing(circle.quilt, at(1, 1), id, :right))
    circle.ann.send(placing(circle.quilt, at(1, 2), add_block(circle.bo, 5555)))
    expect circle.bo.send(Server.blocks.remove(id, Seen.of(design_of(1234)))) fails e
      and e.message.starts_with("It's in row 1 of Spring.")
    to_upright = Edit.of(design_of(1234), design_of(1234, is_upright: true))
    expect circle.bo.send(Server.blocks.update(id, [], to_upright)) fails e
      and e.message.starts_with("It's turned right in row 1.")

    _ = circle.bo.send(correcting(circle.bo, id, design_of(1234), design_of(5234)))
    expect circle.layout().clashes().size == 1
  })
}

// ## Through the page

// Reads the edges of the block that's drawn inside `selector`, as four digits from the top.
pub fn drawn_edges(tab: BrowserTab, selector: Str) -> Text {
  digits = ["top", "right", "bottom", "left"].map(side => {
    fill = tab.attribute(css("{selector} .block-art .{side}"), "fill") else panic("it has no fill")
    Text((fill.strip_prefix("url(#fabric-") else panic("that's no fabric")).cut(')').0)
  })

  digits.join("")
}

pub fn choose(tab: BrowserTab, picker: Str, option: Str) {
  tab.click(picker)
  tab.click(role(:option, option))
}

test "a member records a block, adding a fabric on the way, and it's drawn as they gave it" {
  play(() => {
    (ann, _) = invited("ann")
    for name in ["Red", "Blue", "Gold"] { _ = ann.send(Server.fabrics.add(solid(name))) }
    tab = ann.open_tab("/blocks")
    expect tab.has_text(css("main"), "When you've sewn a block")
    tab.click("Record a block")
    tab.type("Name", "Cottage")
    choose(tab, "Top edge", "Gold")
    choose(tab, "Right edge", "Red")
    choose(tab, "Bottom edge", "Blue")
    choose(tab, "Fabric in the middle", "Red")
    tab.click("House")
    tab.click("It has to stay upright")
    tab.click("Add to the basket")
    expect ann.send(Server.blocks.list()).is_empty()  // It has no left edge yet.

    choose(tab, "Left edge", "Add a new fabric…")
    tab.type(css("dialog input[placeholder]"), "Moss")
    tab.click("Add fabric")
    expect drawn_edges(tab, ".preview") == "3124"
    tab.click("Add to the basket")
    expect drawn_edges(tab, ".tile") == "3124" and tab.is_visible("Upright")
    expect ann.send(Server.blocks.list())[0].block.design
      == Design { ..design_of(3124, is_upright: true), name: "Cottage", pattern: :house }
  })
}

test "a half-recorded block is kept until it's added or canceled" {
  play(() => {
    (ann, _) = invited("ann")
    add_nine_fabrics(ann)
    tab = ann.open_tab("/blocks/new")
    tab.type("Name", "Cottage")
    choose(tab, "Top edge", "Gold")
    tab.click("Use on all four edges")
    choose(tab, "Fabric in the middle", "Red")
    if each(true, false) {
      tab.reload()
    } else {
      tab.click("Fabrics")
      tab.back()
    }

    expect tab.value("Name") == "Cottage" and drawn_edges(tab, ".preview") == "3333"
    tab.click(each("Add to the basket", "Cancel"))
    tab.click("Record a block")
    expect tab.value("Name") == "" and tab.count(css(".fabric-picker .muted")) == 5
  })
}

test "a member corrects their block, and then removes it" {
  play(() => {
    (ann, _) = invited("ann")
    add_nine_fabrics(ann)
    _ = add_block(ann, 2345)
    tab = ann.open_tab("/blocks")
    tab.click("Edit 2345")
    tab.click("Use on all four edges")
    tab.click("Save")
    expect drawn_edges(tab, ".tile") == "2222"
    tab.click("Edit 2345")
    tab.click("Remove")
    tab.click("Remove it")
    expect tab.is_visible("The circle has made 0 blocks, with 0 in the basket.")
  })
}

test "the gallery has the newest first, and can be narrowed" {
  play(() => {
    ((ann, _), (bo, _)) = (invited("ann"), invited("bo"))
    add_nine_fabrics(ann)
    _ = (add_block(ann, 1234), add_block(bo, 5678), add_block(ann, 4321))
    tab = ann.open_tab("/blocks")
    expect tab.texts(css(".tile strong")) == ["4321", "5678", "1234"]
    expect tab.is_visible("Edit 1234") and not tab.is_visible("Edit 5678")
    tab.type("Search", "BO")
    expect tab.texts(css(".tile strong")) == ["5678"]
    tab.click("Only mine")
    expect tab.is_visible("No blocks match.")
    tab.type("Search", "")
    expect tab.texts(css(".tile strong")) == ["4321", "1234"]
  })
}

test "the gallery says which blocks are in a quilt" {
  play(() => {
    circle = start_empty()
    _ = [1111, 2222].map(digits => add_block(circle.ann, digits))
    circle.place_new(at(2, 3), 3333)
    tab = circle.ann.open_tab("/blocks")
    expect tab.is_visible("The circle has made 3 blocks, with 2 in the basket.")
    expect tab.texts(css(".whereabouts")) == ["In row 2 of Spring"]
    tab.click("Only in the basket")
    expect tab.texts(css(".tile strong")) == ["2222", "1111"]
  })
}
