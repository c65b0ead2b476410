// The quilt as it's being arranged, with a button at each place and a name beside each row.
import avatar { Avatar }
import icons { Icon }
import ../../share/layout { Layout, Spot, spot_title }
import ../../src/quilts { Quilt, Row }
import ./block_art { BlockArt }
import ./patchwork { Patchwork }
import ./permissions { may_arrange }

// `shown` is the quilt's layout, with any preview in it.
pub view Wall(quilt: Quilt, shown: Layout, selected: Spot?, on.select: Spot) {
  <div class="wall" style.--rows="{shown.grid.rows}" style.--columns="{shown.grid.columns}">
    <div class="column-numbers" aria-hidden="true">
      for column in 1..=shown.grid.columns { <span>"{column}"</span> }
    </div>
    <ol class="row-names" aria-label="Who arranges each row">
      for row in quilt.rows { <RowName row={row}/> }
    </ol>
    <Patchwork layout={shown}>
      view place(spot) {
        saved = quilt.layout.pieces.get(spot)
        <button
          id="place-{spot.row}-{spot.column}"
          class="plain"
          class.mine={may_arrange(quilt, spot)}
          class.previewed={shown.pieces.get(spot) != saved}
          aria-label="{spot_title(spot)}: {saved?.block.design.name else "empty"}"
          aria-pressed={selected == spot}
          on.click={await on.select(spot)}
        >
          if shown.pieces.get(spot) is some(piece) {
            <BlockArt design={piece.block.design} turn={piece.turn}/>
          } else if may_arrange(quilt, spot) {
            <Icon name={icons.plus}/>
          }
        </button>
      }
    </Patchwork>
  </div>
}

// On a phone, the panel that has just opened could otherwise cover the place.
pub fn show_place(spot: Spot) {
  Window.focus("place-{spot.row}-{spot.column}")
  scroll_to_place(spot)
}

pub fn scroll_to_place(spot: Spot) { Window.scroll_into_view("place-{spot.row}-{spot.column}") }

view RowName(row: Row) {
  <li class.mine={row.is_mine}>
    if row.arranger is some(name) { <Avatar name={name} data-tip={name}/> }
    <div>
      <small><span class="wide-only">"Row "</span>"{row.number}"</small>
      <span class="name">
        if row.is_mine { "You" } else { {row.arranger else "Nobody yet"} }
      </span>
    </div>
  </li>
}
