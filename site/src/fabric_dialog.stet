// The dialogs that add a fabric and edit one.
import calls
import colors
import editing { Draft }
import widgets/dialog
import ../../share/cloth { Cloth, FabricId, Print }
import ../../src/fabrics { ListedFabric }
import ./frame { Field }
import ./swatches { FabricPattern, Swatch }

const preview_id = 0  // No saved fabric has this.
const denim = colors.rgb(61, 90, 140)
const cream = colors.rgb(251, 245, 233)

// `on.add` is given the new fabric's id.
pub view NewFabricDialog(on.add: FabricId, on.close) {
  var draft = Draft<Cloth>.blank().preset((edit new) => {
    new.color.set(denim)
    new.print.set(:solid)
    new.ink.set(cream)
  })

  <dialog.Dialog aria-label="Add a fabric" on.close={on.close()}>
    <form
      edits={edit @draft}
      key={1}
      on.submit={
        id = await Server.fabrics.add(form)
        await on.add(id)
      }
    >
      <h2>"Add a fabric"</h2>
      <ClothFields cloth={edit @draft}/>
      <footer>
        <button type="button" on.click={on.close()}>"Cancel"</button>
        <button class="primary">"Add fabric"</button>
      </footer>
    </form>
  </dialog.Dialog>
}

pub view EditFabricDialog(fabric: ListedFabric, on.close) {
  var draft = Draft.of(fabric.cloth)
  live decision = calls.deciding_on(fabric.cloth)

  <dialog.Dialog aria-label="Edit a fabric" on.close={on.close()}>
    <form
      edits={edit @draft}
      key={fabric.id}
      on.submit={
        await Server.fabrics.update(fabric.id, form)
        on.close()
      }
    >
      <h2>"Edit a fabric"</h2>
      <ClothFields cloth={edit @draft}/>
      <footer>
        <button
          type="button"
          class="ghost danger"
          on.click={await Server.fabrics.remove(fabric.id, @decision.seen)}
        >
          "Remove"
        </button>
        <button type="button" class="end" on.click={on.close()}>"Cancel"</button>
        <button class="primary">"Save"</button>
      </footer>
    </form>
  </dialog.Dialog>
}

view ClothFields(edit cloth: Draft<Cloth>) {
  live preview = Cloth {
    name: "Preview",
    color: @cloth.color.value() else denim,
    print: @cloth.print.value() else :solid,
    ink: @cloth.ink.value() else cream,
  }

  <div class="fabric-preview">
    <svg class="fabric-patterns" aria-hidden="true">
      <FabricPattern id={preview_id} cloth={@preview}/>
    </svg>
    <Swatch fabric_id={preview_id}/>
  </div>
  <Field label="Name" value={edit @cloth.name} placeholder="Indigo dots" required autofocus/>
  <div class="field-row">
    <Field label="Color" type="color" value={edit @cloth.color}/>
    <label>
      "Print"
      <select value={edit @cloth.print}>
        for print in Print.all { <option value={print.name}>{print.label}</option> }
      </select>
    </label>
    if @preview.print is not :solid {
      <Field label="Print color" type="color" value={edit @cloth.ink}/>
    }
  </div>
}
