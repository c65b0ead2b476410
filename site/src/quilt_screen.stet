// The screen where the circle arranges a quilt.
import icons { Icon }
import widgets/shortcuts
import widgets/toasts
import ../../share/block { Piece }
import ../../share/layout { Spot }
import ../../share/trade { Trade }
import ../../src/account
import ../../src/arranging
import ../../src/fabrics
import ../../src/notes
import ../../src/quilts { Quilt }
import ../../src/trades { ListedRequest }
import ./frame { Shell }
import ./keys { KeyAction, KeysHelp, key_commands }
import ./overview { Overview }
import ./permissions { may_arrange, may_propose, own_piece }
import ./place_panel { PlacePanel }
import ./previews
import ./saving { save_layout, take_out_at, turn_right_at }
import ./standing { Standing }
import ./suggest { Suggestion, with_suggestions }
import ./trial { with_trade, with_trial }
import ./wall { Wall, scroll_to_place, show_place }

view QuiltScreen(id: Text) at "/quilts/{id}" in Shell {
  live me = await Server.account.as_member()
  live quilt = await Server.quilts.one(id)
  live basket = await Server.arranging.basket()
  live stash = await Server.fabrics.list()
  live all_notes = await Server.notes.list(id)
  live requests = await Server.trades.list(id)
  live layout = @quilt.layout

  var chosen: Spot? = none
  var trial: Piece? = none
  var trade: Trade? = none
  var trade_trial: Trade? = none
  var previewed_id: Text? = none
  var id_to_move: Text? = none
  var suggestions: List<Suggestion>? = none
  var listener = shortcuts.Listener()

  // The quilt may have shrunk since a place was chosen.
  live selected = if @chosen is some(spot) and @layout.grid.has(spot) { some(spot) } else { none }

  // A move only lasts while its block is still there for the member to arrange.
  live is_moving = @selected is some(spot)
    and own_piece(@quilt, spot) is some(piece)
    and @id_to_move == piece.block.id

  live previewed =
    @requests.first_where(it => @previewed_id == it.request.id and it.hold is none)?.trade

  live tried_trade = @trade else @trade_trial else @previewed

  live shown = match @suggestions {
    some(all) => with_suggestions(@layout, @basket, all.filter(it => may_arrange(@quilt, it.spot)))
    none => match @tried_trade {
      some(tried) => with_trade(@layout, @basket, tried)
      none => with_trial(@layout, @basket, @selected, @trial)
    }
  }

  // A trial lasts until its button is left, but any of these can remove the button first.
  task end_trial {
    restart on @quilt, @basket, @is_moving

    @trial = none
    @trade_trial = none
  }

  // A question can come while the pointer rests on a button.
  task pause_trial {
    run while previews.are_paused

    @trial = none
    @trade_trial = none
  }

  task end_trade {
    run while @trade is some(it) and not may_propose(@quilt, @basket, it)

    @trade = none
  }

  task end_preview {
    run while @previewed is none or @suggestions is not none

    @previewed_id = none
  }

  fn preview(request: ListedRequest?) {
    @previewed_id = request?.request.id
    if request is some(it) {
      @suggestions = none
      scroll_to_place(it.trade.other)
    }
  }

  fn select(spot: Spot?) {
    @chosen = spot
    @trial = none
    @trade = none
    @trade_trial = none
    @previewed_id = none
    @id_to_move = none
    @suggestions = none
    if spot is some(place) { show_place(place) }
  }

  fn press_place(spot: Spot) {
    if @selected == spot { return select(none) }
    from = copy (@selected else return select(spot))
    if not @is_moving { return select(spot) }
    if not may_arrange(@quilt, spot) {
      return toasts.show("Row {spot.row} isn't yours to arrange.")
    }

    is_saved = await save_layout(@quilt, @stash, @layout.swapped(from, spot))

    // They may have gone on to another place by now.
    if is_saved and @selected == from { select(spot) }
  }

  // The selection never waits for a save, or the next key would change the wrong block.
  fn run_key(key_action: KeyAction, spot: Spot) {
    match key_action {
      :go(side) => if spot.beside(side) is some(next) and @layout.grid.has(next) { select(next) }
      :close => select(none)
      :turn | :take_out => save_key(key_action, spot)
    }
  }

  action save_key(key_action: KeyAction, spot: Spot) {
    skip if running

    if key_action is :turn {
      await turn_right_at(@quilt, @stash, spot)
    } else {
      await take_out_at(@quilt, spot)
    }
  }

  <title>{@quilt.name}</title>
  <main
    class="flow quilt-screen"
    on.keydown={
      if event.key == "Tab" { previews.resume() }
      spot = @selected else return
      if @listener.press(event, key_commands) is some(key_action) { run_key(key_action, spot) }
    }
  >
    <QuiltHeader quilt={@quilt} is_coordinator={@me.is_coordinator}/>
    <div class="wall-frame" class.trading={@tried_trade is not none}>
      <Wall
        quilt={@quilt}
        shown={@shown}
        selected={@selected}
        on.select={await press_place(value)}
      />
    </div>
    <aside class="panel card" class.has-place={@selected is not none}>
      if @selected is some(spot) {
        <PlacePanel
          key={(spot.row, spot.column)}
          quilt={@quilt}
          spot={spot}
          basket={@basket}
          stash={@stash}
          trial={edit @trial}
          trade={edit @trade}
          trade_trial={edit @trade_trial}
          is_moving={@is_moving}
          on.move={@id_to_move = value}
          on.traded={if @selected == value { select(none) }}
          on.close={select(none)}
        />
      } else {
        <Overview
          quilt={@quilt}
          shown={@shown}
          basket={@basket}
          stash={@stash}
          all_notes={@all_notes}
          requests={@requests}
          previewed_id={@previewed_id}
          is_coordinator={@me.is_coordinator}
          suggestions={edit @suggestions}
          on.select={select(value)}
          on.preview={preview(value)}
        />
      }
    </aside>
  </main>
}

view QuiltHeader(quilt: Quilt, is_coordinator: Bool) {
  <header>
    <hgroup><h1>{quilt.name}</h1><Standing quilt={quilt}/></hgroup>
    <div class="row">
      <KeysHelp/>
      <a class="button" href="/quilts/{quilt.id}/sheet">
        <Icon name={icons.printer}/>"Sewing sheet"
      </a>
      if is_coordinator and not quilt.is_finished {
        <a class="button" href="/quilts/{quilt.id}/plan">
          <Icon name={icons.ruler}/>"Size and rows"
        </a>
      }
    </div>
  </header>
}
