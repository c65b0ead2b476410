import server/scenarios { TestClient }
import ../share/layout { block_of }
import ./account { coordinator }
import ./fabrics { solid }
import ./main { play }
import ./people { invited }

with scenarios

// Adds fabrics 1 to 9, so that a test can give a block's edges as four digits.
pub fn add_nine_fabrics(member: TestClient) {
  for name in ["Red", "Blue", "Gold", "Green", "Plum", "Gray", "Pink", "Teal", "Brown"] {
    _ = member.send(Server.fabrics.add(solid(name)))
  }
}

pub fn design_of(digits: Int, is_upright: Bool = false) -> Design {
  block_of(digits, is_upright).design
}

pub fn add_block(maker: TestClient, digits: Int, is_upright: Bool = false) -> Text {
  maker.send(Server.blocks.add(design_of(digits, is_upright)))
}

test "everyone sees a block, but only its maker or a coordinator can change it" {
  play(() => {
    ((ann, _), (bo, _), cora) = (invited("ann"), invited("bo"), coordinator())
    add_nine_fabrics(ann)
    id = add_block(ann, 1234)
    listed = copy bo.send(Server.blocks.list())[0]
    expect listed.block.maker == "ann" and not listed.is_mine and not listed.may_change

    correction = Server.blocks.update(id, Edit.of(design_of(1234), design_of(1235)))
    removal = Server.blocks.remove(id, Seen.of(design_of(1234)))
    expect bo.send(Server.blocks.to_edit(id)) fails e and e.kind is :forbidden
    expect bo.send(correction) fails e and e.kind is :forbidden
    expect bo.send(removal) fails e and e.kind is :forbidden

    _ = cora.send(correction)
    expect ann.send(Server.blocks.to_edit(id)).block.maker == "ann"
    expect ann.send(removal) fails e and e.code == "changed_elsewhere"
    ann.send(Server.blocks.remove(id, Seen.of(design_of(1235))))
    expect bo.send(Server.blocks.list()).is_empty()
  })
}

test "a fabric can't be removed while it's on any edge of a block, or in its middle" {
  play(() => {
    (ann, _) = invited("ann")
    add_nine_fabrics(ann)
    _ = add_block(ann, 2345)
    for fabric in ann.send(Server.fabrics.list())[..5] {
      expect fabric.block_count == 1
      expect ann.send(Server.fabrics.remove(fabric.id, Seen.of(fabric.cloth))) fails e
        and e.message == "That fabric is in 1 block, so it can't be removed."
    }
  })
}

test "a block can't be given a fabric that has been removed" {
  play(() => {
    (ann, _) = invited("ann")
    add_nine_fabrics(ann)
    id = add_block(ann, 1111)
    expect ann.send(Server.fabrics.list())[0].block_count == 1
    ann.send(Server.fabrics.remove(2, Seen.of(solid("Blue"))))
    expect add_block(ann, 1211) fails e and e.message.contains("has just been removed")
    expect ann.send(Server.blocks.update(id, Edit.of(design_of(1111), design_of(1112)))) fails e
      and e.message.contains("has just been removed")
  })
}
