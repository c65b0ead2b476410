// The fields in which a coordinator names a quilt, sets its size and gives out its rows.
import editing { Draft }
import icons { Icon }
import ../../share/layout { Grid, Layout, Line, longest_side }
import ../../share/plan { Plan }
import ../../src/people { Person }
import ./frame { Field }
import ./membership { is_in_circle }
import ./patchwork { QuiltPicture }

// `layout` is the quilt as it is now, which is drawn at the size that's being chosen.
pub view PlanFields(edit plan: Draft<Plan>, everyone: List<Person>, layout: Layout) {
  live grid = grid_of(@plan)
  live members = everyone.filter(is_in_circle)

  fn set_rows(count: Line) {
    while @plan.arrangers.size > count { _ = @plan.arrangers.pop() }
    while @plan.arrangers.size < count { @plan.arrangers.push(Draft<Text?>.blank()) }
  }

  // Each open row goes to whoever has the fewest so far.
  fn share_out() {
    for index in 0..@plan.arrangers.size {
      if not @plan.arrangers[index].text().is_empty() { continue }
      given = @plan.arrangers.map(row => Text(row.text()))
      member = @members.min_by(person => given.count(id => id == person.id)) else return
      @plan.arrangers[index].set(member.id)
    }
  }

  <div class="plan-fields">
    <div class="stack">
      <Field label="Name" value={edit @plan.name} placeholder="Spring raffle quilt" required/>
      <div class="field-row">
        <Stepper title="Rows" noun="row" count={@grid.rows} on.change={set_rows(value)}/>
        <Stepper
          title="Columns"
          noun="column"
          count={@grid.columns}
          on.change={@plan.columns.set(value)}
        />
      </div>
      <fieldset class="arrangers">
        <legend>"Who arranges each row?"</legend>
        for index, row in @plan.arrangers key index {
          <label>
            "Row {index + 1}"
            <select value={edit @plan.arrangers[index]}>
              <option value="">"Nobody yet"</option>
              for person in everyone if is_in_circle(person) or person.id == row.text() {
                <option value={person.id}>
                  {person.name}
                  if not is_in_circle(person) { " (has left)" }
                  ", {person.email}"  // Two members may have the same name.
                </option>
              }
            </select>
          </label>
        }
        <button type="button" class="link" on.click={share_out()}>"Share out the open rows"</button>
      </fieldset>
    </div>
    <figure>
      <div class="thumbnail"><QuiltPicture layout={layout.resized(@grid)}/></div>
      <figcaption>"This takes {@grid.area().with_noun("block", "blocks")}."</figcaption>
    </figure>
  </div>
}

pub fn grid_of(plan: Draft<Plan>) -> Grid {
  Grid { rows: Line.of(plan.arrangers.size) else 1, columns: plan.columns.value() else 1 }
}

view Stepper(title: Str, noun: Str, count: Line, on.change: Line) {
  <div class="stepper" role="group" aria-label={title}>
    <span>{title}</span>
    <button
      type="button"
      class="icon"
      aria-label="One {noun} fewer"
      disabled={count == 1}
      on.click={on.change(Line.of(count - 1) else return)}
    >
      <Icon name={icons.minus}/>
    </button>
    <output>"{count}"</output>
    <button
      type="button"
      class="icon"
      aria-label="One {noun} more"
      disabled={count == longest_side}
      on.click={on.change(Line.of(count + 1) else return)}
    >
      <Icon name={icons.plus}/>
    </button>
  </div>
}
