// What a member can do to all of their rows at once: have them filled, or empty them.
import icons { Icon }
import widgets/dialog
import ../../share/block { Block }
import ../../src/fabrics { ListedFabric }
import ../../src/quilts { Quilt }
import ./permissions { may_arrange }
import ./previewing { previewer }
import ./saving { save_layout }
import ./suggest { suggest }
import ./undo { take_out_with_undo }

pub view MyRows(quilt: Quilt, basket: List<Block>, stash: List<ListedFabric>, previews: previewer) {
  live mine = quilt.layout.grid.spots().filter(spot => may_arrange(quilt, spot))
  live empty = @mine.filter(spot => not quilt.layout.pieces.has(spot))
  live found = previews.shown.pieces.size - quilt.layout.pieces.size

  fn search() {
    previews.show_suggestions(suggest(quilt.layout, @empty, basket, Random.below(1 << 30)))
  }

  fn keep() {
    _ = await save_layout(quilt, stash, previews.shown)
    previews.show_suggestions(none)
  }

  fn empty_all() {
    if await dialog.confirm(
      "Put all of your rows' blocks back in the basket?",
      accept: "Empty them",
    ) {
      await take_out_with_undo(quilt, @mine, "Your rows are empty again.")
    }
  }

  <section class="my-rows" tabindex="-1">
    <h2>"Your rows"</h2>
    if @mine.is_empty() {
      <p class="muted">
        "None of these rows is yours to arrange. You can still choose any place to look at it."
      </p>
    } else if previews.suggestions is not none {
      has_fit = @found > 0 or @empty.any(spot => not quilt.layout.offers(spot, basket).is_empty())
      <p role="status">{describe_search(@found, @empty.size, has_fit)}</p>
      if not has_fit {
        <p class="muted">"Choose one of them to see if a trade would fill it."</p>
      }
      <div class="row">
        if @found > 0 {
          <button class="primary" on.click={await keep()}>"Keep these"</button>
        }
        if has_fit { <button on.click={search()}>"Try again"</button> }
        <button class="ghost" on.click={previews.show_suggestions(none)}>"Cancel"</button>
      </div>
    } else {
      <p class="muted">
        if @empty.is_empty() {
          "All of your places are filled. Choose a block to turn it or move it."
        } else {
          "You have {@empty.size.with_noun("place", "places")} to fill. Choose one to see what fits."
        }
      </p>
      <div class="row">
        if not @empty.is_empty() {
          <button class="primary" disabled={basket.is_empty()} on.click={search()}>
            <Icon name={icons.sparkles}/>
            "Suggest blocks"
          </button>
        }
        if @empty.size < @mine.size {
          <button class="ghost" on.click={await empty_all()}>"Empty my rows"</button>
        }
      </div>
    }
  </section>
}

// `found` is how much of the search still suits the quilt, and `has_fit` whether any block does.
fn describe_search(found: Int, wanted: Int, has_fit: Bool) -> Text {
  if not has_fit { return "Nothing in the basket fits your empty places." }
  if found == 0 {
    return "The quilt or the basket has changed since that search."
  }

  places = if found == wanted {
    "all of your places"
  } else {
    "{found} of your {wanted} empty places"
  }

  "This fills {places} with no new clashes. Nothing is saved until you keep it."
}
