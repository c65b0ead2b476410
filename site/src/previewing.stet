// A preview is anything that the quilt's screen draws without having saved it. This has each kind,
// which of them is drawn, and when each ends.
import ../../share/block { Block, Piece }
import ../../share/layout { Clash, Layout, Spot }
import ../../share/trade { Trade, is_offered, traded }
import ../../src/quilts { Quilt }
import ../../src/trades { ListedRequest }
import ./permissions { may_arrange, may_propose }
import ./suggest { Suggestion, with_suggestions }

// One screen's previews. Its panels say what the member does, and only this changes them.
pub helper previewer(
  quilt: Quilt,
  basket: List<Block>,
  requests: List<ListedRequest>,
  selected: Spot?,
  is_moving: Bool,
) {
  // Of those that haven't ended, the first is drawn.
  pub var suggestions: List<Suggestion>? = none
  pub var chosen_trade: Trade? = none
  var pointed_trade: Trade? = none
  pub var request_id: Text? = none
  var pointed_block: Piece? = none

  live requested_trade =
    requests.first_where(it => @request_id == it.request.id and it.hold is none)?.trade

  live trade = @chosen_trade else @pointed_trade else @requested_trade
  pub live has_trade = @trade is not none

  // The quilt as it's drawn.
  pub live shown = if @suggestions is some(all) {
    with_suggestions(quilt.layout, basket, all.filter(it => may_arrange(quilt, it.spot)))
  } else if @trade is some(drawn) {
    with_trade(quilt.layout, basket, drawn)
  } else {
    with_block(quilt.layout, basket, selected, @pointed_block)
  }

  // The member begins each kind by one of these five, and ends it by the same one with none.
  pub fn point_at_block(piece: Piece?) { @pointed_block = piece }
  pub fn point_at_trade(pointed: Trade?) { @pointed_trade = pointed }

  pub fn choose_trade(chosen: Trade?) {
    @chosen_trade = chosen
    @pointed_trade = none
  }

  pub fn show_request(id: Text?) {
    @request_id = id
    if id is not none { @suggestions = none }
  }

  pub fn show_suggestions(found: List<Suggestion>?) {
    @suggestions = found
    if found is not none { @request_id = none }
  }

  // For when the member selects another place, or none.
  pub fn end_all() {
    end_pointing()
    @chosen_trade = none
    @request_id = none
    @suggestions = none
  }

  fn end_pointing() {
    @pointed_block = none
    @pointed_trade = none
  }

  // Pointing lasts until its button is left, but any of these can remove or cover the button first.
  task end_interrupted_pointing {
    restart on quilt, basket, is_moving, @pause_count

    end_pointing()
  }

  task end_trade_that_is_not_offered {
    run while @chosen_trade is some(it) and not may_propose(quilt, basket, it)

    @chosen_trade = none
  }

  task end_request_that_is_held_or_gone {
    run while @requested_trade is none

    @request_id = none
  }
}

// ## Pausing for a question
// As a question closes, the focus goes back to a button, and the pointer may be left over one. The
// member did neither, so that isn't pointing until they move the pointer to a turn or press Tab.

pub var is_paused = false

// A task that followed `is_paused` would also end the pointing that has just resumed.
var pause_count = 0

pub fn pause() {
  @is_paused = true
  @pause_count += 1
}

pub fn resume() { @is_paused = false }

// ## Drawing one

// Someone else may take a block while it's being previewed, and it mustn't then be drawn twice.
fn with_block(layout: Layout, basket: [Block], selected: Spot?, pointed: Piece?) -> Layout {
  claim if layout.has_no_block_twice() { result.has_no_block_twice() }
  claim every other: Spot {
    selected == other or result.pieces.get(other) == layout.pieces.get(other)
  }

  // A block that's in the quilt may be shown turned, but is never hidden.
  claim every spot, piece in layout.pieces { result.pieces.get(spot)?.block == piece.block }

  (some(spot), some(piece)) = (selected, pointed) else return layout
  is_unused = basket.has(piece.block) and not layout.has_block(piece.block.id)
  may_show = if layout.pieces.get(spot) is some(it) { it.block == piece.block } else { is_unused }
  if may_show { layout.with_piece(spot, piece) } else { layout }
}

// The basket may be behind the quilt, so this doesn't take its word that a block is unused.
fn with_trade(layout: Layout, basket: [Block], trade: Trade) -> Layout {
  claim if layout.has_no_block_twice() { result.has_no_block_twice() }
  claim every clash: Clash {
    if result.has_clash(clash) { layout.has_clash(clash) }
  }

  is_twice = not layout.pieces.has(trade.own) and layout.has_block(trade.given.block.id)
  if is_offered(layout, basket, trade) and not is_twice { traded(layout, trade) } else { layout }
}
