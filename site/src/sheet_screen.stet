// A sheet to print and take to the sewing table, which says where each block goes and which way up.
import fields
import icons { Icon }
import extra/data_table
import extra/zoomable { Zoomable }
import ../../share/block { Piece }
import ../../share/layout { Layout }
import ../../src/fabrics { ListedFabric }
import ../../src/quilts
import ./block_art { BlockArt }
import ./frame { Shell }
import ./patchwork { QuiltPicture }
import ./standing { Standing }
import ./stash { fabric_name }

data SheetLine { id: Text, row: Int, column: Int, block: Text, maker: Text, turn: Text, top: Text }

SheetLine is fields.Fields

view SheetScreen(id: Text) at "/quilts/{id}/sheet" in Shell {
  live quilt = await Server.quilts.one(id)
  live stash = await Server.fabrics.list()
  live lines = lines_of(@quilt.layout, @stash)
  live columns = [
    data_table.column("block", "Block"),
    data_table.column("row", "Row"),
    data_table.column("column", "Column"),
    data_table.column("turn", "Lay it"),
    data_table.column("top", "Fabric at the top"),
    data_table.column("maker", "Made by"),
  ]
  live table =
    data_table.table(@lines, line => line.id, @columns, default_sort: "row,column", is_paged: false)

  <title>"Sewing sheet for {@quilt.name}"</title>
  <main class="flow sheet-screen">
    <header>
      <hgroup><h1>"Sewing sheet for {@quilt.name}"</h1><Standing quilt={@quilt}/></hgroup>
      <div class="row screen-only">
        <a class="button ghost" href="/quilts/{id}">"Back to the quilt"</a>
        <button class="primary" on.click={Window.print()}>
          <Icon name={icons.printer}/>"Print"
        </button>
      </div>
    </header>
    if not @quilt.is_finished {
      <p class="alert warning">"This quilt isn't finished, so its blocks may still move."</p>
    }
    <Zoomable label="The whole quilt">
      <div class="thumbnail"><QuiltPicture layout={@quilt.layout}/></div>
    </Zoomable>
    <data_table.Table
      table={@table}
      label="Where each block goes"
      empty="No blocks have been placed yet."
    >
      view cell(line, field) {
        if field == "block" and piece_of(@quilt.layout, line.id) is some(piece) {
          <span class="sheet-block">
            <BlockArt design={piece.block.design} turn={piece.turn}/>
            {line.block}
          </span>
        } else {
          "{@table.cell_text(line, field)}"
        }
      }
    </data_table.Table>
  </main>
}

fn lines_of(layout: Layout, stash: [ListedFabric]) -> List<SheetLine> {
  layout.pieces.map((spot, piece) => SheetLine {
    id: piece.block.id,
    row: spot.row,
    column: spot.column,
    block: piece.block.design.name,
    maker: piece.block.maker,
    turn: piece.turn.label,
    top: fabric_name(stash, piece.edges().top),
  })
}

fn piece_of(layout: Layout, block_id: Str) -> Piece? {
  for _, piece in layout.pieces {
    if piece.block.id == block_id { return piece }
  }

  none
}
