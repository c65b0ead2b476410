// Sends a member's changes to the server.
import widgets/dialog
import widgets/toasts
import ../../share/block { Piece, Turn }
import ../../share/layout { Layout, Spot }
import ../../share/steps { added_clashes, steps_between }
import ../../src/arranging
import ../../src/fabrics { ListedFabric }
import ../../src/quilts { Quilt }
import ./wall { may_arrange }
import ./words { fabric_name, seam_name }

// Makes the quilt look like `wanted`. If that would add a clash, it asks first, and returns false
// if the member thinks better of it.
pub fn save_layout(quilt: Quilt, stash: List<ListedFabric>, wanted: Layout) -> Bool {
  (id, steps) = (copy quilt.id, steps_between(quilt.layout, wanted))
  if steps.is_empty() { return true }
  (known, added) = (wanted.clashes(), added_clashes(quilt.layout, wanted))
  if not added.is_empty() {
    detail = added.map(it => "{fabric_name(stash, it.fabric)} would meet itself {seam_name(it)}.")
    question = "Make {added.size.with_noun("clash", "clashes")}?"
    if not await dialog.confirm(question, detail: detail.join(" "), accept: "Do it anyway") {
      return false
    }
  }

  await Server.arranging.arrange(id, steps, known)
  true
}

// This and `take_out_at` do nothing unless there's a block there that the member may arrange.
pub fn turn_right_at(quilt: Quilt, stash: List<ListedFabric>, spot: Spot) {
  piece = own_piece(quilt, spot) else return
  design = piece.block.design
  if design.is_upright { return toasts.show("{design.name} has to stay upright.") }
  turned = Piece { block: piece.block, turn: Turn.all[(piece.turn.quarters + 1) % 4] }
  _ = await save_layout(quilt, stash, quilt.layout.with_piece(spot, turned))
}

pub fn take_out_at(quilt: Quilt, spot: Spot) {
  piece = own_piece(quilt, spot) else return
  await take_out(quilt, [spot], "{piece.block.design.name} is back in the basket.")
}

pub fn own_piece(quilt: Quilt, spot: Spot) -> Piece? {
  if may_arrange(quilt, spot) { quilt.layout.pieces.get(spot) } else { none }
}

// Takes blocks out of the quilt at once, and then offers to put them back as they were.
pub fn take_out(quilt: Quilt, spots: List<Spot>, news: Text) {
  (id, before) = (copy quilt.id, copy quilt.layout)
  var after = copy before
  for spot in spots { after = after.with_piece(spot, none) }
  await Server.arranging.arrange(id, steps_between(before, after), [])
  offer_undo(id, before, after, news)
}

// This isn't part of any view, so the offer outlasts the panel that it came from.
action offer_undo(id: Text, before: Layout, after: Layout, news: Text) {
  overlap if running

  if await toasts.show_with_button(news, "Undo") {
    await Server.arranging.arrange(id, steps_between(after, before), before.clashes())
  }
}
