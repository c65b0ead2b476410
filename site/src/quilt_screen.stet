// The screen where the circle arranges a quilt.
import icons { Icon }
import widgets/shortcuts
import widgets/toasts
import ../../share/layout { Spot }
import ../../src/account
import ../../src/arranging
import ../../src/fabrics
import ../../src/notes
import ../../src/quilts { Quilt }
import ../../src/trades
import ./frame { Shell }
import ./keys { KeyAction, KeysHelp, key_commands }
import ./overview { Overview }
import ./permissions { may_arrange, own_piece }
import ./place_panel { PlacePanel }
import ./previewing { previewer }
import ./saving { save_layout, turn_right_at }
import ./standing { Standing }
import ./undo { take_out_at }
import ./wall { Wall, show_place }

view QuiltScreen(id: Text) at "/quilts/{id}" in Shell {
  live me = await Server.account.as_member()
  live quilt = await Server.quilts.one(id)
  live basket = await Server.arranging.basket()
  live stash = await Server.fabrics.list()
  live all_notes = await Server.notes.list(id)
  live requests = await Server.trades.list(id)
  live layout = @quilt.layout

  var last_selected: Spot? = none
  var id_to_move: Text? = none
  var listener = shortcuts.Listener()

  // The quilt may have shrunk since a place was selected.
  live selected = if @last_selected is some(spot) and @layout.grid.has(spot) {
    some(spot)
  } else {
    none
  }

  // A move only lasts while its block is still there for the member to arrange.
  live is_moving = @selected is some(spot)
    and own_piece(@quilt, spot) is some(piece)
    and @id_to_move == piece.block.id

  live previews = previewer(@quilt, @basket, @requests, @selected, @is_moving)

  fn select(spot: Spot?) {
    @last_selected = spot
    @id_to_move = none
    @previews.end_all()
    if spot is some(place) { show_place(place) }
  }

  fn press_place(spot: Spot) {
    if @selected == spot { return select(none) }
    from = copy (@selected else return select(spot))
    if not @is_moving { return select(spot) }
    if not may_arrange(@quilt, spot) {
      return toasts.show("Row {spot.row} isn't yours to arrange.")
    }

    is_saved = await save_layout(@quilt, @stash, @layout.swapped(from, spot))

    // They may have gone on to another place by now.
    if is_saved and @selected == from { select(spot) }
  }

  // The selection never waits for a save, or the next key would change the wrong block.
  fn run_key(key_action: KeyAction, spot: Spot) {
    match key_action {
      :go(side) => if spot.beside(side) is some(next) and @layout.grid.has(next) { select(next) }
      :close => select(none)
      :turn | :take_out => save_key(key_action, spot)
    }
  }

  action save_key(key_action: KeyAction, spot: Spot) {
    skip if running

    if key_action is :turn {
      await turn_right_at(@quilt, @stash, spot)
    } else {
      await take_out_at(@quilt, spot)
    }
  }

  <title>{@quilt.name}</title>
  <main
    class="flow quilt-screen"
    on.keydown={
      if event.key == "Tab" { previewing.resume() }
      spot = @selected else return
      if @listener.press(event, key_commands) is some(key_action) { run_key(key_action, spot) }
    }
  >
    <QuiltHeader quilt={@quilt} is_coordinator={@me.is_coordinator}/>
    <div class="wall-frame" class.trading={@previews.has_trade}>
      <Wall
        quilt={@quilt}
        shown={@previews.shown}
        selected={@selected}
        on.select={await press_place(value)}
      />
    </div>
    <aside class="panel card" class.has-place={@selected is not none}>
      if @selected is some(spot) {
        <PlacePanel
          key={(spot.row, spot.column)}
          quilt={@quilt}
          spot={spot}
          basket={@basket}
          stash={@stash}
          previews={@previews}
          is_moving={@is_moving}
          on.move={@id_to_move = value}
          on.traded={if @selected == value { select(none) }}
          on.close={select(none)}
        />
      } else {
        <Overview
          quilt={@quilt}
          basket={@basket}
          stash={@stash}
          all_notes={@all_notes}
          requests={@requests}
          is_coordinator={@me.is_coordinator}
          previews={@previews}
          on.select={select(value)}
        />
      }
    </aside>
  </main>
}

view QuiltHeader(quilt: Quilt, is_coordinator: Bool) {
  <header>
    <hgroup><h1>{quilt.name}</h1><Standing quilt={quilt}/></hgroup>
    <div class="row">
      <KeysHelp/>
      <a class="button" href="/quilts/{quilt.id}/sheet">
        <Icon name={icons.printer}/>"Sewing sheet"
      </a>
      if is_coordinator and not quilt.is_finished {
        <a class="button" href="/quilts/{quilt.id}/plan">
          <Icon name={icons.ruler}/>"Size and rows"
        </a>
      }
    </div>
  </header>
}
