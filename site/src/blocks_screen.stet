// Everyone's blocks.
import icons { Icon }
import text_search
import ../../src/blocks { ListedBlock }
import ./block_art { BlockArt, Byline }
import ./frame { Shell }

view BlocksScreen(
  edit search: Text = "",
  edit only_mine: Bool = false,
  edit only_unused: Bool = false,
) at "/blocks" in Shell {
  live everything = await Server.blocks.list()
  live unused = @everything.filter(listed => listed.whereabouts is none)
  live shown = (if @only_unused { @unused } else { @everything }).filter(
    listed => (listed.is_mine or not @only_mine) and matches(listed, @search)
  )

  <title>"Blocks"</title>
  <main class="flow">
    <header>
      <hgroup>
        <h1>"Blocks"</h1>
        <p>
          "The circle has made {@everything.size.with_noun("block", "blocks")}, with {@unused.size} in the basket."
        </p>
      </hgroup>
      <a class="button primary" href="/blocks/new"><Icon name={icons.plus}/>"Record a block"</a>
    </header>
    <div class="row filters">
      <input
        type="search"
        aria-label="Search"
        placeholder="Search by name or maker"
        value={edit @search}
      />
      <label><input type="checkbox" checked={edit @only_mine}/>"Only mine"</label>
      <label><input type="checkbox" checked={edit @only_unused}/>"Only in the basket"</label>
    </div>
    if @everything.is_empty() {
      <p class="empty">"When you've sewn a block, record it here so that it can go in a quilt."</p>
    } else if @shown.is_empty() {
      <p class="empty">"No blocks match."</p>
    }
    <ul class="tiles">
      for listed in @shown key listed.block.id { <BlockTile listed={listed}/> }
    </ul>
  </main>
}

fn matches(listed: ListedBlock, search: Str) -> Bool {
  text_search.contains("{listed.block.design.name} {listed.block.maker}", search)
}

view BlockTile(listed: ListedBlock) {
  live design = listed.block.design

  <li class="tile block">
    <BlockArt design={@design}/>
    <div class="caption">
      <div>
        <strong>{@design.name}</strong>
        <Byline block={listed.block}/>
        if listed.whereabouts is some(place) { <small class="whereabouts">"In {place}"</small> }
      </div>
      if listed.may_change {
        <a
          class="button ghost icon small"
          href="/blocks/{listed.block.id}/edit"
          aria-label="Edit {@design.name}"
          data-tip="Edit"
        >
          <Icon name={icons.pencil}/>
        </a>
      }
    </div>
  </li>
}
