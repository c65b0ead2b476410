// The screens that record a new block and correct one.
import calls
import drafts
import editing { Draft }
import router
import widgets/dialog
import widgets/toasts
import ../../share/block { Design }
import ../../src/blocks
import ../../src/fabrics
import ./block_form { DesignFields, Part, set_fabric }
import ./fabric_dialog { NewFabricDialog }
import ./frame { Shell }
import ./saving { save_correction }
import ./stash { by_name }

view NewBlockScreen() at "/blocks/new" in Shell {
  live stash = await Server.fabrics.list()
  var draft = Draft<Design>.blank().preset((edit new) => new.pattern.set(:star))
  var needs_fabric: Part? = none

  <title>"Record a block"</title>
  <main class="flow">
    <hgroup>
      <h1>"Record a block"</h1>
      <p>"Lay it in front of you, right way up, and choose the fabric along each edge."</p>
    </hgroup>
    <form
      class="card"
      edits={edit @draft}
      key={1}
      on.submit={
        _ = await Server.blocks.add(form)
        toasts.show("Your block is in the basket.", kind: :success)
        router.push("/blocks")
      }
    >
      <DesignFields
        design={edit @draft}
        stash={by_name(@stash)}
        on.missing={@needs_fabric = value}
      />
      <drafts.Autosave name="block"/>
      <footer>
        <button
          type="button"
          class="end"
          on.click={
            form.reset()
            router.push("/blocks")
          }
        >
          "Cancel"
        </button>
        <button class="primary">"Add to the basket"</button>
      </footer>
    </form>
    <MissingFabric design={edit @draft} part={edit @needs_fabric}/>
  </main>
}

view EditBlockScreen(id: Text) at "/blocks/{id}/edit" in Shell {
  live listed = await Server.blocks.to_edit(id)
  live stash = await Server.fabrics.list()
  var draft = Draft.of(@listed.block.design)
  var needs_fabric: Part? = none

  <title>"Edit a block"</title>
  <main class="flow">
    <hgroup>
      <h1>"Edit a block"</h1>
      <p>"Made by {@listed.block.maker}. The edges are as it was made, before any turn."</p>
    </hgroup>
    <form
      class="card"
      edits={edit @draft}
      key={id}
      on.submit={if await save_correction(id, form) { router.push("/blocks") }}
    >
      <DesignFields
        design={edit @draft}
        stash={by_name(@stash)}
        saved={@listed.block.design}
        on.missing={@needs_fabric = value}
      />
      <footer>
        <RemoveButton id={id} design={@listed.block.design}/>
        <button type="button" class="end" on.click={router.push("/blocks")}>"Cancel"</button>
        <button class="primary">"Save"</button>
      </footer>
    </form>
    <MissingFabric design={edit @draft} part={edit @needs_fabric}/>
  </main>
}

view RemoveButton(id: Text, design: Design) {
  live decision = calls.deciding_on(design)

  <button
    type="button"
    class="ghost danger"
    on.click={
      if await dialog.confirm("Remove {design.name}?", accept: "Remove it", is_destructive: true) {
        await Server.blocks.remove(id, @decision.seen)
        router.replace("/blocks")
      }
    }
  >
    "Remove"
  </button>
}

// Adds a fabric without leaving the block's form, and puts it on the part that needed it.
view MissingFabric(edit design: Draft<Design>, edit part: Part?) {
  if @part is some(waiting) {
    <NewFabricDialog
      on.add={
        set_fabric(edit @design, waiting, value)
        @part = none
      }
      on.close={@part = none}
    />
  }
}
