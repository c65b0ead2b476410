// The screen where the circle arranges a quilt.
import icons { Icon }
import widgets/tabs
import widgets/toasts
import ../../share/block { Block, Piece }
import ../../share/layout { Layout, Spot }
import ../../src/account
import ../../src/arranging
import ../../src/fabrics
import ../../src/notes
import ../../src/quilts
import ./finishing { Finishing }
import ./frame { Shell }
import ./my_rows { MyRows }
import ./notes_panel { NotesPanel }
import ./overview { Basket, ClashList }
import ./place_panel { PlacePanel }
import ./quilts_screen { Standing }
import ./saving { save_layout }
import ./suggest { Suggestion, with_suggestions }
import ./wall { Wall, may_arrange }

type Tab = arrange | notes

view QuiltScreen(id: Text) at "/quilts/{id}" in Shell {
  live me = await Server.account.as_member()
  live quilt = await Server.quilts.one(id)
  live basket = await Server.arranging.basket()
  live stash = await Server.fabrics.list()
  live all_notes = await Server.notes.list(id)
  live layout = @quilt.layout

  var tab = Tab.arrange
  var chosen: Spot? = none
  var trial: Piece? = none
  var is_moving = false
  var suggestions: List<Suggestion>? = none

  // The quilt may have shrunk since a place was chosen.
  live selected = if @chosen is some(spot) and @layout.grid.has(spot) { some(spot) } else { none }
  live shown = match @suggestions {
    some(all) => with_suggestions(@layout, @basket, all.filter(it => may_arrange(@quilt, it.spot)))
    none => with_trial(@layout, @basket, @selected, @trial)
  }

  fn select(spot: Spot?) {
    @chosen = spot
    @trial = none
    @is_moving = false
    @suggestions = none
  }

  fn press_place(spot: Spot) {
    if @selected == spot { return select(none) }
    from = copy (@selected else return select(spot))
    if not @is_moving or not may_arrange(@quilt, from) { return select(spot) }
    if not may_arrange(@quilt, spot) {
      return toasts.show("Row {spot.row} isn't yours to arrange.")
    }

    if await save_layout(@quilt, @stash, @layout.swapped(from, spot)) { select(spot) }
  }

  <title>{@quilt.name}</title>
  <main class="flow quilt-screen">
    <header>
      <hgroup><h1>{@quilt.name}</h1><Standing quilt={@quilt}/></hgroup>
      <div class="row">
        <a class="button ghost" href="/quilts/{id}/sheet">
          <Icon name={icons.printer}/>
          "Sewing sheet"
        </a>
        if @me.is_coordinator and not @quilt.is_finished {
          <a class="button" href="/quilts/{id}/plan"><Icon name={icons.ruler}/>"Size and rows"</a>
        }
      </div>
    </header>
    <div class="wall-frame">
      <Wall
        quilt={@quilt}
        shown={@shown}
        selected={@selected}
        on.select={await press_place(value)}
      />
    </div>
    <aside class="panel card" class.has-place={@selected is not none}>
      if @selected is some(spot) {
        <PlacePanel
          key={(spot.row, spot.column)}
          quilt={@quilt}
          spot={spot}
          basket={@basket}
          stash={@stash}
          trial={edit @trial}
          is_moving={edit @is_moving}
          on.close={select(none)}
        />
      } else {
        <tabs.Tabs
          id="panel"
          aria-label="Beside the quilt"
          items={Tab.all}
          selected={@tab}
          on.select={@tab = value}
        >
          view label(item) {
            if item is :arrange { "Arrange" } else { "Notes ({@all_notes.size})" }
          }
        </tabs.Tabs>
        <tabs.Panel id="panel">
          if @tab is :notes {
            <NotesPanel quilt_id={id} listed={@all_notes}/>
          } else {
            <Finishing quilt={@quilt} is_coordinator={@me.is_coordinator}/>
            if not @quilt.is_finished {
              <MyRows
                quilt={@quilt}
                shown={@shown}
                basket={@basket}
                stash={@stash}
                suggestions={edit @suggestions}
              />
              <ClashList layout={@layout} stash={@stash} on.select={select(value)}/>
              <Basket blocks={@basket} empty_places={@layout.grid.area() - @layout.pieces.size}/>
            }
          }
        </tabs.Panel>
      }
    </aside>
  </main>
}

// Someone else may take a block while it's being tried out, and it mustn't then be drawn twice.
fn with_trial(layout: Layout, basket: [Block], selected: Spot?, trial: Piece?) -> Layout {
  (some(spot), some(piece)) = (selected, trial) else return layout
  is_free = basket.has(piece.block) or layout.pieces.get(spot)?.block == piece.block
  if is_free { layout.with_piece(spot, piece) } else { layout }
}
