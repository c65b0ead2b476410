// The dialog in which a coordinator merges one fabric into another.
import calls
import icons { Icon }
import widgets/dialog
import widgets/toasts
import ../../share/cloth { FabricId }
import ../../src/fabrics { ListedFabric }
import ../../src/merge { Merge }
import ../../src/merging { Preview }
import ./fabric_picker { FabricSelect }
import ./swatches { Swatch }

// This outlasts the fabric, so that they're told if someone else removes it first.
pub view MergeDialog(fabric: ListedFabric, stash: List<ListedFabric>, on.close) {
  var into: FabricId? = none
  live name = stash.first_where(it => it.id == fabric.id)?.cloth.name else fabric.cloth.name

  <dialog.Dialog aria-label="Merge a fabric" on.close={on.close()}>
    <div class="stack merge">
      <h2>"Merge {@name}"</h2>
      <FabricSelect
        title="Merge it into"
        stash={stash.filter(it => it.id != fabric.id)}
        chosen_id={@into}
        on.choose={@into = value}
      />
      if @into is some(id) {
        <MergePreview
          key={id}
          merge={Merge { from: fabric.id, into: id }}
          on.close={await on.close()}
        />
      } else {
        <p class="muted">"Choose the fabric that's the same cloth. That's the one that stays."</p>
        <footer><button on.click={on.close()}>"Cancel"</button></footer>
      }
    </div>
  </dialog.Dialog>
}

view MergePreview(merge: Merge, on.close) {
  live preview = Server.merging.preview(merge)

  if @preview.failure is none and @preview is some(shown) {
    <MergeQuestion preview={shown} on.close={await on.close()}/>
  } else {
    if @preview.failure is some(refusal) {
      <p class="alert warning" role="alert">{refusal.message}</p>
    }
    <footer><button on.click={on.close()}>"Cancel"</button></footer>
  }
}

view MergeQuestion(preview: Preview, on.close) {
  live decision = calls.deciding_on(preview.decision)
  live from = preview.decision.from.name
  live into = preview.decision.into.name

  fn merge() {
    news: Text = "{@from} is merged into {@into}."
    await Server.merging.confirm(@decision.seen)
    toasts.show(news, kind: :success)
    await on.close()
  }

  <form on.submit={await merge()}>
    <div class="merge-pair">
      <figure>
        <Swatch fabric_id={preview.decision.merge.from}/><figcaption>"{@from} goes"</figcaption>
      </figure>
      <Icon name={icons.arrow_right}/>
      <figure>
        <Swatch fabric_id={preview.decision.merge.into}/><figcaption>"{@into} stays"</figcaption>
      </figure>
    </div>
    <p role="status">
      "{preview.block_count.with_noun("block", "blocks")} would change, with "
      if preview.warnings.is_empty() {
        "no new clashes."
      } else {
        "{preview.warnings.size.with_noun("new clash", "new clashes")}."
      }
    </p>
    if not preview.warnings.is_empty() {
      <ul class="new-clashes">
        for index, warning in preview.warnings key index { <li>{warning}</li> }
      </ul>
    }
    <p><strong>"This can't be undone."</strong></p>
    <footer>
      <button type="button" on.click={on.close()}>"Cancel"</button>
      <button class="danger">"Merge"</button>
    </footer>
  </form>
}
