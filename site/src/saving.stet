// Sends a member's changes to the server.
import calls { Edit }
import form_state
import widgets/dialog
import widgets/toasts
import ../../share/block { Design, Piece, Turn }
import ../../share/layout { Layout, Spot, seam_name }
import ../../share/steps { added_clashes, steps_between }
import ../../src/arranging
import ../../src/blocks { QuiltClash }
import ../../src/fabrics { ListedFabric }
import ../../src/quilts { Quilt }
import ./permissions { own_piece }
import ./previewing
import ./stash { fabric_name }

// Makes the quilt look like `wanted`. If that would add a clash, it asks first, and returns false
// if the member thinks better of it.
pub fn save_layout(quilt: Quilt, stash: List<ListedFabric>, wanted: Layout) -> Bool {
  (id, steps) = (copy quilt.id, steps_between(quilt.layout, wanted))
  if steps.is_empty() { return true }
  (known, added) = (wanted.clashes(), added_clashes(quilt.layout, wanted))
  warnings = added.map(it => "{fabric_name(stash, it.fabric)} would meet itself {seam_name(it)}.")
  if not await agrees_to(warnings) { return false }
  await Server.arranging.arrange(id, steps, known)
  true
}

// Saves a correction to a block, and returns false if the member thinks better of a clash. The
// quilt can change while they decide, so this asks for as long as the server finds a new one.
pub fn save_correction(id: Text, change: Edit<Design>) -> Bool {
  var accepted = List<QuiltClash>()
  loop {
    _ = await Server.blocks.update(id, accepted, change) catch error {
      if error.code != "new_clash" { fail error }
      warnings = await Server.blocks.warnings(id, form_state.typed(change))
      if not await agrees_to(warnings.map(it => copy it.text)) { return false }
      accepted = warnings.map(it => copy it.about)
      continue
    }

    return true
  }
}

// There's one warning for each new clash. With none, there's nothing to ask.
fn agrees_to(warnings: List<Text>) -> Bool {
  if warnings.is_empty() { return true }
  question = "Make {warnings.size.with_noun("clash", "clashes")}?"
  previewing.pause()
  await dialog.confirm(question, detail: warnings.join(" "), accept: "Do it anyway")
}

// This does nothing unless there's a block there that the member may arrange.
pub fn turn_right_at(quilt: Quilt, stash: List<ListedFabric>, spot: Spot) {
  piece = own_piece(quilt, spot) else return
  design = piece.block.design
  if design.is_upright { return toasts.show("{design.name} has to stay upright.") }
  turned = Piece { block: piece.block, turn: Turn.all[(piece.turn.quarters + 1) % 4] }
  _ = await save_layout(quilt, stash, quilt.layout.with_piece(spot, turned))
}

// A quilt's layout before and after some blocks were taken out.
pub data Removal { quilt_id: Text, before: Layout, after: Layout }

pub fn take_out(quilt: Quilt, spots: List<Spot>) -> Removal {
  (quilt_id, before) = (copy quilt.id, copy quilt.layout)
  var after = copy before
  for spot in spots { after = after.with_piece(spot, none) }
  await Server.arranging.arrange(quilt_id, steps_between(before, after), [])
  Removal { quilt_id, before, after }
}

pub action put_back(removal: Removal) {
  overlap if running

  steps = steps_between(removal.after, removal.before)
  await Server.arranging.arrange(removal.quilt_id, steps, removal.before.clashes())
}
