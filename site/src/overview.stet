// What's beside the quilt while no place is selected.
import widgets/tabs
import ../../share/block { Block }
import ../../share/layout { Layout, Spot, seam_name }
import ../../src/fabrics { ListedFabric }
import ../../src/notes { ListedNote }
import ../../src/quilts { Quilt }
import ../../src/trades { ListedRequest }
import ./block_art { BlockArt }
import ./finishing { Finishing }
import ./my_rows { MyRows }
import ./notes_panel { NotesPanel }
import ./previewing { previewer }
import ./requests_panel { RequestList }
import ./stash { fabric_name }
import ./swatches { Swatch }

type Tab = arrange | notes

pub view Overview(
  quilt: Quilt,
  basket: List<Block>,
  stash: List<ListedFabric>,
  all_notes: List<ListedNote>,
  requests: List<ListedRequest>,
  is_coordinator: Bool,
  previews: previewer,
  on.select: Spot,
) {
  var tab = Tab.arrange

  <tabs.Tabs
    id="panel"
    aria-label="Beside the quilt"
    items={Tab.all}
    selected={@tab}
    on.select={
      @tab = value
      previews.show_request(none)
    }
  >
    view label(item) {
      if item is :arrange { "Arrange" } else { "Notes ({all_notes.size})" }
    }
  </tabs.Tabs>
  <tabs.Panel id="panel">
    if @tab is :notes {
      <NotesPanel quilt_id={quilt.id} listed={all_notes}/>
    } else {
      <Finishing quilt={quilt} is_coordinator={is_coordinator}/>
      if not quilt.is_finished {
        <MyRows quilt={quilt} basket={basket} stash={stash} previews={previews}/>
        <RequestList quilt_id={quilt.id} requests={requests} previews={previews}/>
        <ClashList layout={quilt.layout} stash={stash} on.select={on.select(value)}/>
        <Basket blocks={basket} empty_places={quilt.layout.grid.area() - quilt.layout.pieces.size}/>
      }
    }
  </tabs.Panel>
}

view ClashList(layout: Layout, stash: List<ListedFabric>, on.select: Spot) {
  live clashes = layout.clashes().sorted_by(it => it.position())

  if not @clashes.is_empty() {
    <section>
      <h2>"Where a fabric meets itself"</h2>
      <ul class="clashes">
        for clash in @clashes key clash.position() {
          <li>
            <button class="plain" on.click={on.select(clash.second)}>
              <Swatch fabric_id={clash.fabric}/>
              <span><strong>{fabric_name(stash, clash.fabric)}</strong>" {seam_name(clash)}"</span>
            </button>
          </li>
        }
      </ul>
    </section>
  }
}

view Basket(blocks: List<Block>, empty_places: Int) {
  live shortfall = empty_places - blocks.size

  <section>
    <h2>"In the basket"</h2>
    <p class="muted">
      {blocks.size.with_noun("block", "blocks")}
      if empty_places == 0 {
        " left over."
      } else {
        " for {empty_places.with_noun("empty place", "empty places")}."
      }
      if @shortfall > 0 {
        " The circle needs to make {@shortfall} more. "
        <a href="/blocks/new">"Record a block"</a>
      }
    </p>
    <ul class="basket">
      for block in blocks {
        <li aria-label={block.design.name} data-tip="{block.design.name}, by {block.maker}">
          <BlockArt design={block.design}/>
        </li>
      }
    </ul>
  </section>
}
