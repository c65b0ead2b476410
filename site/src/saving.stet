// Sends a member's changes to the server.
import widgets/dialog
import ../../share/layout { Layout }
import ../../share/steps { added_clashes, steps_between }
import ../../src/arranging
import ../../src/fabrics { ListedFabric }
import ../../src/quilts { Quilt }
import ./words { fabric_name, seam_name }

// Makes the quilt look like `wanted`. If that would add a clash, it asks first, and returns false
// if the member thinks better of it.
pub fn save_layout(quilt: Quilt, stash: List<ListedFabric>, wanted: Layout) -> Bool {
  (id, steps) = (copy quilt.id, steps_between(quilt.layout, wanted))
  added = added_clashes(quilt.layout, wanted)
  if not added.is_empty() {
    detail = added.map(it => "{fabric_name(stash, it.fabric)} would meet itself {seam_name(it)}.")
    question = "Make {added.size.with_noun("clash", "clashes")}?"
    if not await dialog.confirm(question, detail: detail.join(" "), accept: "Do it anyway") {
      return false
    }
  }

  await Server.arranging.arrange(id, steps, added)
  true
}
