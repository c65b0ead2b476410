// Makes random moves on the server and on the plain model, often two at once, and compares what's
// allowed and all that a member then sees.
import calls { Edit, Seen }
import colors
import random
import tasks
import server/scenarios { TestClient, kill, start }
import ../share/block { Block, Design, Edges, Turn }
import ../share/cloth { Cloth, FabricId }
import ../share/layout { Clash, Spot, at }
import ../share/plan { Plan }
import ../share/steps { Pick, Step }
import ../share/trade { Terms }
import ./account { coordinator }
import ./arranging
import ./blocks { QuiltClash, design_of }
import ./fabrics { solid }
import ./main { play }
import ./merge { Merge }
import ./merging { Decision }
import ./model {
  Deal, Frame, Laid, Model, Move, Person, Plea, Refusal, Seam, Sewn, Shape, maker_of,
}
import ./moves { draw_move, draw_shape }
import ./notes { ListedNote }
import ./people { id_of, invited }
import ./planning { Progress }
import ./quilts { Quilt, Row }
import ./state { Request }
import ./trades { ListedRequest }

with scenarios

test "the server agrees with a plain model of the circle" (seed: u32) {
  set_time_limit(5m)
  play(() => _ = compare(seed))
}

test "a long run agrees with the model too, and meets every kind of refusal" {
  set_time_limit(5m)
  play(() => {
    refusals = compare(1, rounds: 2000)
    expect Refusal.all.filter(kind => not refusals.has(kind)) == []
  })
}

// Returns the refusals that came up.
fn compare(seed: Int, rounds: Int = 130) -> List<Refusal> {
  var rng = random.new(seed), model = Model {}, refusals = List<Refusal>()
  var driver = gather(model)
  for _ in 0..rounds {
    while model.quilts.count(it => it.stage is not :deleted) < 2 {
      shape = draw_shape(edit rng)
      driver.start_quilt(shape)
      model.quilts.push(Frame { shape })
    }

    // A fabric that's been merged away is soon listed afresh, so that they never run out.
    if rng.below(4) == 0 and model.gone.pop() is some(fabric) {
      driver.fabric_ids[fabric - 1] = driver.add_fabric(fabric, model.reds[fabric - 1])
    }

    moves = List.filled_by(1 + rng.below(2), _ => draw_move(edit rng, model))
    allowed = tasks.map(moves, ((mover, move)) => driver.send(mover, move))
    if rng.below(100) == 0 {
      kill()
      start([])
    }

    // Two moves at once have to work out as if one of them had come first.
    seen = (allowed, driver.look())
    endings = [false, true].map(is_reversed => ending_of(model, moves, is_reversed))
    ending = endings.first_where(it => it.as_seen() == seen) else endings[0]
    expect ending.as_seen() == seen
    model = ending.model
    refusals.extend(ending.refusals.filter_map(it => it))
  }

  refusals
}

// ## What a member sees

// `edges` has each block's digits as it lies, and `offers` all that fits at each empty place.
data Sight {
  arrangers: List<Text>,
  columns: Int,
  is_finished: Bool,
  laid: List<Laid> = [],
  edges: List<Int> = [],
  clashes: List<Seam> = [],
  offers: List<Laid> = [],
  // each one's author, verb, subject and count of clashes
  notes: List<(Text, Text, Text, Int)> = [],
  requests: List<Asking> = [],
  waiting_for_bo: Int = 0,
}

data Asking { asker: Text, asked: Text, got: Laid, given: Laid, is_on_hold: Bool }

data View { blocks: List<Sewn>, gone: List<Int>, basket: List<Int>, quilts: List<Sight> }

// ## The model's side

data Ending { model: Model, refusals: List<Refusal?> }

fn ending_of(take model: Model, take moves: List<(Person, Move)>, is_reversed: Bool) -> Ending {
  if is_reversed { moves.reverse() }
  var refusals = moves.map(((mover, move)) => model.apply(mover, move))
  if is_reversed { refusals.reverse() }
  Ending { model, refusals }
}

fn Ending.as_seen(self) -> (List<Bool>, View) {
  var quilts = List<Sight>()
  for quilt, frame in @model.quilts {
    if frame.stage is not :deleted { quilts.push(expected_sight(@model, quilt)) }
  }

  (
    @refusals.map(it => it is none),
    View { blocks: @model.blocks, gone: @model.gone.sorted(), basket: @model.unused(), quilts },
  )
}

fn expected_sight(model: Model, quilt: Int) -> Sight {
  (Frame { shape, stage }, laid) = (model.quilts[quilt], model.laid_in(quilt))
  var offers = List<Laid>()
  for place in 0..shape.arrangers.size * shape.columns {
    (row, column) = (place / shape.columns + 1, place % shape.columns + 1)
    if laid.any(it => it.row == row and it.column == column) { continue }
    for block in model.unused() {
      turns = if model.blocks[block].is_upright { 1 } else { 4 }
      tried = List.filled_by(turns, quarters => Laid { quilt, row, column, block, quarters })
      offers.extend(tried.filter(it => model.clashes_of(it).is_empty()))
    }
  }

  requests = model.pleas.filter(it => it.deal.got.quilt == quilt).map(it => Asking {
    asker: it.asker.name,
    asked: it.asked.name,
    got: it.deal.got,
    given: it.deal.given,
    is_on_hold: model.hold_on(it.deal) is not none,
  })

  Sight {
    arrangers: shape.arrangers.map(it => Text(it?.name else "")),
    columns: shape.columns,
    is_finished: stage is :finished,
    laid,
    edges: laid.map(it => model.digits(it)),
    clashes: model.clashes_in(quilt),
    offers,
    notes: model.remarks
      .filter(it => it.quilt == quilt)
      .map(it => (Text(it.author.name), it.verb, it.subject, it.clash_count)),
    requests: requests.sorted_by(it => (it.got.row, it.got.column)),
    waiting_for_bo: requests.count(it => it.asked == "bo" and not it.is_on_hold),
  }
}

// ## The server's side

// Makes the model's moves on the server, and reads back what a member sees.
//
// The lists are in the model's order. `shown` has each quilt as it was last seen, by its number,
// and `requests` each request, by its quilt's number and its asker's place.
data Driver {
  clients: List<TestClient>,
  member_ids: List<Text>,
  fabric_ids: List<FabricId> = [],
  block_ids: List<Text> = [],
  quilt_ids: List<Text> = [],
  shown: Map<Int, Quilt> = Map(),
  requests: Map<(Int, Spot), Request> = Map(),
}

fn gather(model: Model) -> Driver {
  ((ann, ann_id), (bo, bo_id), cora) = (invited("ann"), invited("bo"), coordinator())
  _ = cora.send(Server.account.rename(Edit.of("Coordinator", "cora")))
  var driver = Driver { member_ids: [ann_id, bo_id, id_of(cora, "cora")], clients: [ann, bo, cora] }
  for index, red in model.reds { driver.fabric_ids.push(driver.add_fabric(index + 1, red)) }
  for block, sewn in model.blocks {
    id = driver.client(maker_of(block)).send(Server.blocks.add(driver.design(sewn)))
    driver.block_ids.push(id)
  }

  driver
}

fn Driver.client(self, person: Person) -> TestClient { @clients[Int(person)] }

fn Driver.add_fabric(self, fabric: Int, red: u8) -> FabricId {
  @client(:ann).send(Server.fabrics.add(red_cloth(fabric, red)))
}

fn Driver.start_quilt(edit self, shape: Shape) {
  id = @client(:cora).send(Server.planning.start(@plan(shape)))
  @quilt_ids.push(id)
  _ = @look()
}

// Returns whether the server allowed it. A broken rule or a panic would give 500.
fn Driver.send(self, mover: Person, move: Move) -> Bool {
  client = @client(mover)
  reply = match move {
    :arrange(quilt, lifted, placed, accepted) => {
      (steps, clashes) = (@steps(lifted, placed), accepted.map(it => @clash_at(it)))
      client.post_call(Server.arranging.arrange(@quilt_ids[quilt], steps, clashes))
    }
    :replan(quilt, was, now, agreed) => {
      (ids, change) = (agreed.map(block => copy @block_ids[block]), Edit.of(@plan(was), @plan(now)))
      client.post_call(Server.planning.update(@quilt_ids[quilt], ids, change))
    }
    :correct(block, was, now, accepted) => {
      (clashes, change) = (@quilt_clashes(accepted), Edit.of(@design(was), @design(now)))
      client.post_call(Server.blocks.update(@block_ids[block], clashes, change))
    }
    :recolor(fabric, was, now) => {
      change = Edit.of(red_cloth(fabric, was), red_cloth(fabric, now))
      client.post_call(Server.fabrics.update(@fabric_id(fabric), change))
    }
    :merge(from, into, seen_reds, accepted) => {
      decision = Decision {
        merge: Merge { from: @fabric_id(from), into: @fabric_id(into) },
        from: red_cloth(from, seen_reds[from - 1]),
        into: red_cloth(into, seen_reds[into - 1]),
        new_clashes: @quilt_clashes(accepted),
      }

      client.post_call(Server.merging.confirm(Seen.of(decision)))
    }
    :finish(quilt, _) => {
      layout = @shown.get(quilt)?.layout else panic("it has been seen")
      client.post_call(Server.planning.finish(@quilt_ids[quilt], Seen.of(layout)))
    }
    :reopen(quilt) => client.post_call(Server.planning.reopen(@quilt_ids[quilt]))
    :delete(quilt, block_count) => {
      progress = Progress { name: "Spring", block_count }
      client.post_call(Server.planning.delete(@quilt_ids[quilt], Seen.of(progress)))
    }
    :propose(deal, arranger) => {
      row = Row {
        number: deal.given.row,
        arranger: arranger.map(it => Text(it.name)),
        is_mine: arranger == mover,
      }

      client.post_call(
        Server.trades.propose(@quilt_ids[deal.got.quilt], @terms(deal), Seen.of(row))
      )
    }
    :answer(plea, is_yes) => {
      (id, seen) = (@quilt_ids[plea.deal.got.quilt], @request(plea))
      client.post_call(
        if is_yes { Server.trades.accept(id, seen) } else { Server.trades.decline(id, seen) }
      )
    }
    :withdraw(plea) =>
      client.post_call(Server.trades.withdraw(@quilt_ids[plea.deal.got.quilt], @request(plea)))
  }

  expect reply.status() < 500
  reply.status() == 200
}

fn Driver.fabric_id(self, fabric: Int) -> FabricId { @fabric_ids[fabric - 1] }
fn Driver.digit(self, id: FabricId) -> Int { 1 + (@fabric_ids.find(id) else panic("unknown id")) }

fn Driver.digits(self, edges: Edges) -> Int {
  Edges { top, right, bottom, left } = edges
  @digit(top) * 1000 + @digit(right) * 100 + @digit(bottom) * 10 + @digit(left)
}

fn Driver.design(self, sewn: Sewn) -> Design {
  var design = design_of(sewn.digits, sewn.is_upright)
  Edges { top, right, bottom, left } = design.edges
  design.edges = Edges {
    top: @fabric_id(top),
    right: @fabric_id(right),
    bottom: @fabric_id(bottom),
    left: @fabric_id(left),
  }

  Design { ..design, name: "Block", center: @fabric_id(sewn.middle) }
}

fn Driver.sewn(self, design: Design) -> Sewn {
  Sewn {
    digits: @digits(design.edges),
    middle: @digit(design.center),
    is_upright: design.is_upright,
  }
}

// A fabric's name is its number.
fn red_cloth(fabric: Int, red: u8) -> Cloth {
  Cloth { ..solid("{fabric}"), color: colors.rgb(red, 0, 0) }
}

fn Driver.quilt_clashes(self, seams: [(Int, Seam)]) -> List<QuiltClash> {
  seams.map(((quilt, seam)) => QuiltClash { quilt_id: @quilt_ids[quilt], clash: @clash_at(seam) })
}

fn Driver.clash_at(self, seam: Seam) -> Clash {
  Seam { row, column, is_below, fabric } = seam
  second = if is_below { at(row + 1, column) } else { at(row, column + 1) }
  Clash { first: at(row, column), second, fabric: @fabric_id(fabric) }
}

fn Driver.plan(self, shape: Shape) -> Plan {
  arrangers = shape.arrangers.map(row => row.map(person => copy @member_ids[Int(person)]))
  Plan { name: "Spring", columns: shape.columns, arrangers }
}

fn Driver.steps(self, lifted: [Laid], placed: [Laid]) -> List<Step> {
  var steps = lifted.map(it => Step { spot: at(it.row, it.column), was: @pick(it) })
  for one in placed {
    spot = at(one.row, one.column)
    match steps.find_where(step => step.spot == spot) {
      some(index) => steps[index].now = @pick(one)
      none => steps.push(Step { spot, now: @pick(one) })
    }
  }

  steps
}

fn Driver.pick(self, laid: Laid) -> Pick {
  Pick { block_id: @block_ids[laid.block], turn: Turn.all[laid.quarters] }
}

fn Driver.terms(self, deal: Deal) -> Terms {
  (own, other) = (at(deal.got.row, deal.got.column), at(deal.given.row, deal.given.column))
  turns = Map.of(deal.seen, it => (at(it.row, it.column), Turn.all[it.quarters]))
  other_was = turns.get(other) else panic("it was filled")
  Terms {
    own,
    got: @pick(deal.got),
    other,
    given: @pick(deal.given),
    own_was: turns.get(own),
    other_was,
  }
}

fn Driver.request(self, plea: Plea) -> Seen<Request> {
  Laid { quilt, row, column, .. } = plea.deal.got
  Seen.of(@requests.get((quilt, at(row, column))) else panic("it has been seen"))
}

fn number_of(ids: [Text], id: Str) -> Int {
  ids.find_where(it => it == id) else panic("unknown id")
}

fn Driver.look(edit self) -> View {
  basket = @client(:bo).send(Server.arranging.basket())
  waiting = @client(:bo).send(Server.trades.waiting())
  var sights = List<Sight>()
  for shown in @client(:bo).send(Server.quilts.list()).reversed() {
    (quilt, requests) =
      (number_of(@quilt_ids, shown.id), @client(:bo).send(Server.trades.list(shown.id)))
    sights.push(Sight {
      ..@sight_of(shown, basket),
      requests: requests.map(it => @asking_of(quilt, it)),
      waiting_for_bo: waiting.get(shown.id) else 0,
    })

    @shown[quilt] = shown
    for listed in requests { @requests[(quilt, listed.trade.own)] = listed.request }
  }

  listed = @client(:bo).send(Server.fabrics.list()).map(it => it.id)
  View {
    blocks: @client(:bo).send(Server.blocks.list()).reversed().map(it => @sewn(it.block.design)),
    gone: @fabric_ids.filter(id => not listed.has(id)).map(id => @digit(id)),
    basket: basket.map(block => number_of(@block_ids, block.id)),
    quilts: sights,
  }
}

fn Driver.sight_of(self, shown: Quilt, basket: [Block]) -> Sight {
  (quilt, layout) = (number_of(@quilt_ids, shown.id), shown.layout)
  var sight = Sight {
    arrangers: shown.rows.map(row => row.arranger else ""),
    columns: layout.grid.columns,
    is_finished: shown.is_finished,
    clashes: layout.clashes()
      .map(it => @seam_of(it))
      .sorted_by(it => (it.row, it.column, it.is_below)),
    notes: @client(:bo).send(Server.notes.list(shown.id)).reversed().map(gist_of),
  }

  for spot in layout.grid.spots() {
    if layout.pieces.get(spot) is some(piece) {
      sight.laid.push(@laid_at(quilt, spot, piece.block, piece.turn))
      sight.edges.push(@digits(piece.edges()))
      continue
    }

    for offer in layout.offers(spot, basket) {
      sight.offers.extend(offer.turns.map(turn => @laid_at(quilt, spot, offer.block, turn)))
    }
  }

  sight
}

fn Driver.asking_of(self, quilt: Int, listed: ListedRequest) -> Asking {
  trade = listed.trade
  Asking {
    asker: listed.asker,
    asked: listed.asked,
    got: @laid_at(quilt, trade.own, trade.got.block, trade.got.turn),
    given: @laid_at(quilt, trade.other, trade.given.block, trade.given.turn),
    is_on_hold: listed.hold is not none,
  }
}

fn Driver.laid_at(self, quilt: Int, spot: Spot, block: Block, turn: Turn) -> Laid {
  number = number_of(@block_ids, block.id)
  Laid { quilt, row: spot.row, column: spot.column, block: number, quarters: Int(turn) }
}

fn Driver.seam_of(self, clash: Clash) -> Seam {
  Clash { first, second, fabric } = clash
  Seam {
    row: first.row,
    column: first.column,
    is_below: second.row > first.row,
    fabric: @digit(fabric),
  }
}

fn gist_of(note: ListedNote) -> (Text, Text, Text, Int) {
  if note.text.split(' ').list() is ["I", "merged", from, "into", into, _, _, _, count, ..] {
    clash_count = if count == "no" { 0 } else { count.to_int() else panic("it has no count") }
    return (note.author, "merged", "{from} into {into.replace(".", "")}", clash_count)
  }

  rest = note.text.cut_text("row ").1 else panic("it names no place")
  place: Text = "row {rest.first_bytes("1, column 1".size)}"
  (
    note.author,
    note.text.split(' ').list()[1],
    place,
    note.text.split_text("meets itself").list().size - 1,
  )
}
