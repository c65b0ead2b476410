// The circle's fabrics.
import icons { Icon }
import ../../src/account
import ../../src/fabrics { ListedFabric }
import ./fabric_dialog { EditFabricDialog, NewFabricDialog }
import ./frame { Shell }
import ./merge_dialog { MergeDialog }
import ./stash { by_name }
import ./swatches { Swatch }

view FabricsScreen() at "/fabrics" in Shell {
  live me = await Server.account.as_member()
  live stash = await Server.fabrics.list()
  var is_adding = false
  var to_merge: ListedFabric? = none

  <title>"Fabrics"</title>
  <main class="flow">
    <header>
      <hgroup>
        <h1>"Fabrics"</h1>
        <p>
          "List each cloth once, whoever uses it. That's how the quilt knows when it meets itself."
        </p>
      </hgroup>
      <button class="primary" on.click={@is_adding = true}>
        <Icon name={icons.plus}/>
        "Add a fabric"
      </button>
    </header>
    if @stash.is_empty() {
      <p class="empty">"There are no fabrics yet. Add the ones along your blocks' edges."</p>
    }
    <ul class="tiles" tabindex="-1">
      for fabric in by_name(@stash) {
        <FabricTile
          fabric={fabric}
          may_merge={@me.is_coordinator and @stash.size > 1}
          on.merge={@to_merge = fabric}
        />
      }
    </ul>
    if @is_adding {
      <NewFabricDialog on.add={@is_adding = false} on.close={@is_adding = false}/>
    }
    if @to_merge is some(fabric) {
      <MergeDialog fabric={fabric} stash={by_name(@stash)} on.close={@to_merge = none}/>
    }
  </main>
}

view FabricTile(fabric: ListedFabric, may_merge: Bool, on.merge) {
  var is_editing = false

  <li class="tile fabric">
    <Swatch fabric_id={fabric.id}/>
    <div class="caption">
      <div>
        <strong>{fabric.cloth.name}</strong>
        <small>"In {fabric.block_count.with_noun("block", "blocks")}"</small>
      </div>
      if may_merge {
        <button
          class="ghost icon small end"
          aria-label="Merge {fabric.cloth.name}"
          data-tip="Merge into another"
          on.click={on.merge()}
        >
          <Icon name={icons.merge}/>
        </button>
      }
      if fabric.may_change {
        <button
          class="ghost icon small"
          aria-label="Edit {fabric.cloth.name}"
          data-tip="Edit"
          on.click={@is_editing = true}
        >
          <Icon name={icons.pencil}/>
        </button>
      }
    </div>
    if @is_editing {
      <EditFabricDialog fabric={fabric} on.close={@is_editing = false}/>
    }
  </li>
}
