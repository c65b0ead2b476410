// Offers to put back the blocks that a member has just taken out.
import page
import widgets/toasts
import ../../share/layout { Spot }
import ../../src/quilts { Quilt }
import ./permissions { own_piece }
import ./saving { Removal }

data UndoOffer { key id: Text, removal: Removal, news: Text }

var offers: List<UndoOffer> = []

pub fn take_out_with_undo(quilt: Quilt, spots: List<Spot>, news: Text) {
  removal = await saving.take_out(quilt, spots)
  @offers.push(UndoOffer { id: page.uuid(), removal, news })
}

// This does nothing unless there's a block there that the member may arrange.
pub fn take_out_at(quilt: Quilt, spot: Spot) {
  piece = own_piece(quilt, spot) else return
  await take_out_with_undo(quilt, [spot], "{piece.block.design.name} is back in the basket.")
}

// Draw this once, outside the screens, so that an offer outlasts the panel that it came from.
pub view UndoOffers() {
  for offer in @offers { <UndoToast offer={offer}/> }
}

view UndoToast(offer: UndoOffer) {
  // An action that waits and may then save counts as unsaved work, and holds up leaving. A task
  // doesn't, so only the undo itself is an action.
  task ask {
    if await toasts.show_with_button(offer.news, "Undo") { saving.put_back(offer.removal) }
    @offers.retain(it => it.id != offer.id)
  }
}
