// What's beside the quilt while no place is selected.
import ../../share/block { Block }
import ../../share/layout { Layout, Spot }
import ../../src/fabrics { ListedFabric }
import ./block_art { BlockArt }
import ./swatches { Swatch }
import ./words { fabric_name, seam_name }

pub view ClashList(layout: Layout, stash: List<ListedFabric>, on.select: Spot) {
  live clashes = layout.clashes().sorted_by(it => (it.first.row, it.first.column, it.second.row))

  if not @clashes.is_empty() {
    <section>
      <h2>"Where a fabric meets itself"</h2>
      <ul class="clashes">
        for clash in @clashes key (clash.first.row, clash.first.column, clash.second.row) {
          <li>
            <button class="plain" on.click={on.select(clash.second)}>
              <Swatch fabric_id={clash.fabric}/>
              <span><strong>{fabric_name(stash, clash.fabric)}</strong>" {seam_name(clash)}"</span>
            </button>
          </li>
        }
      </ul>
    </section>
  }
}

pub view Basket(blocks: List<Block>, empty_places: Int) {
  live shortfall = empty_places - blocks.size

  <section>
    <h2>"In the basket"</h2>
    <p class="muted">
      "{blocks.size.with_noun("block", "blocks")} for {empty_places.with_noun("empty place", "empty places")}."
      if @shortfall > 0 {
        " The circle needs to make {@shortfall} more. "
        <a href="/blocks/new">"Record a block"</a>
      }
    </p>
    <ul class="basket">
      for block in blocks {
        <li aria-label={block.design.name} data-tip="{block.design.name}, by {block.maker}">
          <BlockArt design={block.design}/>
        </li>
      }
    </ul>
  </section>
}
