// The coordinator's screens, which start a quilt and change its plan.
import calls
import drafts
import editing { Draft }
import router
import widgets/dialog
import ../../share/layout { Layout }
import ../../share/plan { Plan }
import ../../src/people
import ../../src/planning { Progress }
import ../../src/quilts { Quilt }
import ./frame { Shell }
import ./plan_form { PlanFields, grid_of }

view NewQuiltScreen() at "/quilts/new" in Shell {
  live everyone = await Server.people.list()
  var draft = Draft<Plan>.blank().preset((edit new) => {
    new.columns.set(4)
    for _ in 0..4 { new.arrangers.push(Draft<Text?>.blank()) }
  })

  <title>"Start a quilt"</title>
  <main class="flow">
    <h1>"Start a quilt"</h1>
    <form
      class="card"
      edits={edit @draft}
      key={1}
      on.submit={
        id = await Server.planning.start(form)
        router.replace("/quilts/{id}")
      }
    >
      <PlanFields
        plan={edit @draft}
        everyone={@everyone}
        layout={Layout { grid: grid_of(@draft) }}
      />
      <drafts.Autosave name="plan"/>
      <footer>
        <button
          type="button"
          class="end"
          on.click={
            form.reset()
            router.push("/")
          }
        >
          "Cancel"
        </button>
        <button class="primary">"Start the quilt"</button>
      </footer>
    </form>
  </main>
}

view PlanScreen(id: Text) at "/quilts/{id}/plan" in Shell {
  live saved = await Server.planning.plan_of(id)
  live quilt = await Server.quilts.one(id)
  live everyone = await Server.people.list()
  var draft = Draft.of(@saved)
  live cut_off = @quilt.layout.outside(grid_of(@draft))

  <title>"Plan {@saved.name}"</title>
  <main class="flow">
    <h1>"Size and rows"</h1>
    <form
      class="card"
      edits={edit @draft}
      key={id}
      on.submit={
        await Server.planning.update(id, @cut_off.map(block => block.id), form)
        router.push("/quilts/{id}")
      }
    >
      <PlanFields plan={edit @draft} everyone={@everyone} layout={@quilt.layout}/>
      if not @cut_off.is_empty() {
        names = @cut_off.map(block => block.design.name).join(", ")
        <p class="alert warning" role="status">
          "At this size, these go back to the basket: {names}."
        </p>
      }
      <footer>
        <DeleteButton quilt={@quilt}/>
        <button type="button" class="end" on.click={router.push("/quilts/{id}")}>"Cancel"</button>
        <button class="primary">"Save"</button>
      </footer>
    </form>
  </main>
}

view DeleteButton(quilt: Quilt) {
  live decision =
    calls.deciding_on(Progress { name: quilt.name, block_count: quilt.layout.pieces.size })

  <button
    type="button"
    class="ghost danger"
    on.click={
      count = quilt.layout.pieces.size.with_noun("block goes", "blocks go")
      detail: Text = "{count} back to the basket, and its arrangement and notes are lost."
      if await dialog.confirm(
        "Delete {quilt.name}?",
        detail: detail,
        accept: "Delete it",
        is_destructive: true,
      ) {
        await Server.planning.delete(quilt.id, @decision.seen)
        router.replace("/")
      }
    }
  >
    "Delete this quilt"
  </button>
}
