// The quilt that the tests of trades start from.
import calls { Edit, ExportCall, Seen }
import test_tabs { BrowserTab }
import server/scenarios { TestClient }
import ../share/block { Design, Piece, Turn }
import ../share/layout { Layout, Line, Spot, at }
import ../share/steps { Pick, steps_between }
import ../share/trade { Terms, ticket_block }
import ./account { coordinator }
import ./arranging { placing }
import ./blocks { correcting }
import ./fabrics { solid }
import ./notes
import ./people { invited }
import ./planning { plan_for, start_quilt }
import ./quilts
import ./spring { spring_fabrics }
import ./state { Request }
import ./trades { ListedRequest }

// Spring has two columns. Ann's row has Heart and Star, and Bo's has Tree and an empty place. Boat
// is in the basket. Dot made all four, and `ids` has them by name.
pub data Trading {
  ann: TestClient,
  bo: TestClient,
  dot: TestClient,
  quilt: Text,
  ids: Map<Text, Text> = Map(),
}

pub fn start_trading() -> Trading {
  ((ann, _), (bo, _), (dot, _)) = (invited("Ann"), invited("Bo"), invited("Dot"))
  for name in spring_fabrics { _ = dot.send(Server.fabrics.add(solid(name))) }
  var spring = Trading { ann, bo, dot, quilt: start_quilt(2, ["Ann", "Bo"]) }
  for name in ["Heart", "Star", "Tree", "Boat"] {
    spring.ids[name] = spring.dot.send(Server.blocks.add(ticket_block(name).design))
  }

  spring.ann.send(placing(spring.quilt, at(1, 1), spring.id("Heart")))
  spring.ann.send(placing(spring.quilt, at(1, 2), spring.id("Star")))
  spring.bo.send(placing(spring.quilt, at(2, 1), spring.id("Tree")))
  spring
}

pub fn Trading.id(self, name: Str) -> Text { @ids.get(name) else panic("there's no {name}") }

pub fn Trading.pick(self, name: Str, turn: Turn = :as_made) -> Pick {
  Pick { block_id: @id(name), turn }
}

pub fn Trading.open(self, member: TestClient) -> BrowserTab { member.open_tab("/quilts/{@quilt}") }

// ## Asking

// A block that lies as made would come to Bo's empty place, with Boat in return.
pub fn Trading.for_boat(self, name: Str, turn: Turn = :as_made) -> Terms {
  (other, _) = @layout().pieces
      .map((spot, it) => (spot, it.block.id))
      .first_where(it => it.1 == @id(name))
    else panic("it's placed")
  Terms {
    own: at(2, 2),
    got: @pick(name, turn),
    other,
    given: @pick("Boat"),
    own_was: none,
    other_was: :as_made,
  }
}

// Bo's Tree for Ann's Star, turned right.
pub fn Trading.tree_for_star(self) -> Terms {
  Terms { ..@for_boat("Star", :right), own: at(2, 1), given: @pick("Tree"), own_was: :as_made }
}

pub fn Trading.proposing(self, member: TestClient, terms: Terms) -> ExportCall<()> {
  rows = member.send(Server.quilts.one(@quilt)).rows
  Server.trades.propose(@quilt, terms, Seen.of(rows[min(terms.other.row, rows.size) - 1]))
}

pub fn Trading.ask(self, terms: Terms) -> Seen<Request> {
  @bo.send(@proposing(@bo, terms))
  Seen.of(
    @requests().first_where(it => it.request.terms == terms)?.request else panic("it's listed")
  )
}

// The ticket's request, which is Bo's, for Star turned right.
pub fn Trading.ask_for_star(self) -> Seen<Request> { @ask(@for_boat("Star", :right)) }

// ## Changing things meanwhile

pub fn Trading.replan(self, columns: Line, names: [Str], name: Str = "Spring") {
  was = coordinator().send(Server.planning.plan_of(@quilt))
  var now = plan_for(columns, names)
  now.name = name
  _ = coordinator().send(Server.planning.update(@quilt, @ids.values(), Edit.of(was, now)))
}

pub fn Trading.correct(self, name: Str, change: fn(edit Design)) {
  was = @dot.send(Server.blocks.to_edit(@id(name))).block.design
  var now = copy was
  change(edit now)
  _ = @dot.send(correcting(@dot, @id(name), was, now))
}

// Its arranger puts a block there, or empties it, and agrees to any clash.
pub fn Trading.lay(self, spot: Spot, name: Str?, turn: Turn = :as_made) {
  before = @layout()
  piece = name.map(it => Piece { block: @dot.send(Server.blocks.to_edit(@id(it))).block, turn })
  after = before.with_piece(spot, piece)
  call = Server.arranging.arrange(@quilt, steps_between(before, after), after.clashes())
  if spot.row == 1 { @ann.send(call) } else { @bo.send(call) }
}

// ## Reading back

pub fn Trading.layout(self) -> Layout { @dot.send(Server.quilts.one(@quilt)).layout }
pub fn Trading.requests(self) -> List<ListedRequest> { @dot.send(Server.trades.list(@quilt)) }
pub fn Trading.holds(self) -> List<Text> { @requests().map(it => it.hold else "") }

pub const untraded = "Heart, Star, Tree, - | Boat"

// What's at each place in reading order, and then what's in the basket.
pub fn Trading.blocks(self) -> Text {
  layout = @layout()
  places = layout.grid.spots().map(spot => layout.pieces.get(spot).map(name_and_turn) else "-")
  basket = @dot.send(Server.arranging.basket()).map(block => " {block.design.name}")
  "{places.join(", ")} |{basket.join(",")}"
}

fn name_and_turn(piece: Piece) -> Text {
  name = piece.block.design.name
  if piece.turn is :as_made { name } else { "{name} {piece.turn.label}" }
}

pub fn Trading.notes(self) -> List<Text> {
  @dot.send(Server.notes.list(@quilt)).reversed().map(it => "{it.author}: {it.text}")
}
