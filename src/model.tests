// A plain model of the brief and NOTES.md, which agreement.tests compares with the server. It
// shares no code with that, and keeps a block's edges as four digits. Blocks and quilts go by
// number.

pub type Person = ann | bo | cora

pub data Sewn { digits: Int, middle: Int = 1, is_upright: Bool = false }
pub data Shape { columns: Int, arrangers: List<Person?> }
pub type Stage = open | finished | deleted
pub data Frame { shape: Shape, stage: Stage = :open }
pub data Laid { quilt: Int, row: Int, column: Int, block: Int, quarters: Int }

// A fabric that meets itself to the right of this place, or below it.
pub data Seam { row: Int, column: Int, is_below: Bool, fabric: Int }

// A note that a correction, an answer or a merge has left, and how many clashes it tells of. Its
// subject is the first place that it names, or else its two fabrics.
pub data Remark { quilt: Int, author: Person, verb: Text, subject: Text, clash_count: Int }

// A trade, as where and how each block would lie. `seen` has what its asker saw in the two places.
pub data Deal { got: Laid, given: Laid, seen: List<Laid> }

// A request. No two that are ever made have the same number.
pub data Plea { number: Int, asker: Person, asked: Person, deal: Deal }

// Each `was` and `seen` is what the mover's page showed, which may be out of date.
pub type Move =
  | arrange(quilt: Int, lifted: List<Laid>, placed: List<Laid>, accepted: List<Seam>)
  | replan(quilt: Int, was: Shape, now: Shape, agreed: List<Int>)
  | correct(block: Int, was: Sewn, now: Sewn, accepted: List<(Int, Seam)>)  // each with its quilt
  | recolor(fabric: Int, was: u8, now: u8)
  | merge(from: Int, into: Int, seen_reds: List<u8>, accepted: List<(Int, Seam)>)
  | finish(quilt: Int, seen: Model)
  | reopen(quilt: Int)
  | delete(quilt: Int, seen_count: Int)
  | propose(deal: Deal, seen_arranger: Person?)
  | answer(plea: Plea, is_yes: Bool)
  | withdraw(plea: Plea)

pub type Refusal =
  | not_coordinator
  | not_maker
  | not_adder
  | in_anothers_block
  | in_finished_quilt
  | not_own_place
  | not_open
  | stale_step
  | stale_form
  | block_taken
  | place_filled
  | not_upright
  | surprise_clash
  | surprise_correction
  | surprise_cut
  | has_gap
  | has_clash
  | nobody_to_ask
  | not_as_seen
  | trade_clash
  | request_gone
  | not_asked
  | not_asker
  | fabric_gone
  | into_itself
  | changes_finished
  | surprise_merge

// With three fabrics, blocks often clash.
const first_blocks: List<Sewn> = [
  Sewn { digits: 1213 },
  Sewn { digits: 2331 },
  Sewn { digits: 1122 },
  Sewn { digits: 3113 },
  Sewn { digits: 3212, is_upright: true },
  Sewn { digits: 2131, is_upright: true },
]

pub fn maker_of(block: Int) -> Person {
  if block % 2 == 0 { :ann } else { :bo }
}

pub data Model {
  blocks: List<Sewn> = first_blocks,
  quilts: List<Frame> = [],
  laid: List<Laid> = [],
  remarks: List<Remark> = [],
  pleas: List<Plea> = [],
  plea_count: Int = 0,
  reds: List<u8> = List.filled(9, u8(170)),  // How red each fabric is. Ann added them all.
  gone: List<Int> = [],                      // The fabrics that have been merged away.
}

pub fn Model.laid_in(self, quilt: Int) -> List<Laid> {
  @laid.filter(it => it.quilt == quilt).sorted_by(it => (it.row, it.column))
}

pub fn Model.unused(self) -> List<Int> {
  List.filled_by(@blocks.size, i => i).filter(block => not @laid.any(it => it.block == block))
}

// A quarter turn moves the last digit to the front.
pub fn Model.digits(self, laid: Laid) -> Int {
  var digits = @blocks[laid.block].digits
  for _ in 0..laid.quarters { digits = digits % 10 * 1000 + digits / 10 }
  digits
}

fn Model.seam_between(self, a: Laid, b: Laid) -> Seam? {
  (first, second) = (@digits(a), @digits(b))
  (is_below, fabric, facing) = match (b.row - a.row, b.column - a.column) {
    (0, 1) => (false, first / 100 % 10, second % 10)
    (1, 0) => (true, first / 10 % 10, second / 1000)
    else => return none
  }

  if fabric == facing { Seam { row: a.row, column: a.column, is_below, fabric } } else { none }
}

pub fn Model.clashes_in(self, quilt: Int) -> List<Seam> {
  laid = @laid_in(quilt)
  laid.flat_map(a => laid.filter_map(b => @seam_between(a, b)))
}

pub fn Model.clashes_of(self, one: Laid) -> List<Seam> {
  @laid_in(one.quilt).filter_map(other => @seam_between(one, other) else @seam_between(other, one))
}

// A move that's refused changes nothing.
pub fn Model.apply(edit self, mover: Person, move: Move) -> Refusal? {
  var next = copy self
  next.make(mover, move) catch refusal { return refusal }
  self = next
  none
}

fn refuse_unless(is_fine: Bool, refusal: Refusal) {
  if not is_fine { fail refusal }
}

fn Model.make(edit self, mover: Person, move: Move) {
  is_planning = move is :replan(..) | :finish(..) | :reopen(..) | :delete(..)
  refuse_unless(mover is :cora or not (is_planning or move is :merge(..)), :not_coordinator)
  match move {
    :arrange(_, lifted, placed, accepted) => @arrange(mover, lifted, placed, accepted)
    :replan(quilt, was, now, agreed) => @replan(quilt, was, now, agreed)
    :correct(block, was, now, accepted) => @correct(mover, block, was, now, accepted)
    :recolor(fabric, was, now) => @recolor(mover, fabric, was, now)
    :merge(from, into, seen_reds, accepted) => @merge(from, into, seen_reds, accepted)
    :finish(quilt, seen) => @finish(quilt, seen)
    :reopen(quilt) => {
      refuse_unless(@quilts[quilt].stage is not :deleted, :not_open)
      @quilts[quilt].stage = :open
    }
    :delete(quilt, seen_count) => {
      refuse_unless(@quilts[quilt].stage is :open, :not_open)
      refuse_unless(@laid_in(quilt).size == seen_count, :stale_form)
      @quilts[quilt].stage = :deleted
      @laid.retain(it => it.quilt != quilt)
      @pleas.retain(it => it.deal.got.quilt != quilt)
    }
    :propose(deal, seen_arranger) => @propose(mover, deal, seen_arranger)
    :answer(plea, is_yes) => @answer(mover, plea, is_yes)
    :withdraw(plea) => {
      @end(plea)
      refuse_unless(mover is :cora or mover == plea.asker, :not_asker)
    }
  }
}

fn Model.arrange(edit self, mover: Person, lifted: [Laid], placed: [Laid], accepted: [Seam]) {
  for one in lifted + placed {
    Frame { shape, stage } = @quilts[one.quilt]
    refuse_unless(stage is :open, :not_open)
    is_inside = one.row <= shape.arrangers.size and one.column <= shape.columns
    refuse_unless(is_inside and shape.arrangers[one.row - 1] == mover, :not_own_place)
  }

  for one in lifted {
    _ = @laid.remove(@laid.find(one) else fail Refusal.stale_step)
  }

  for one in placed {
    is_filled = @laid_in(one.quilt).any(it => it.row == one.row and it.column == one.column)
    refuse_unless(not is_filled, :place_filled)
    refuse_unless(@unused().has(one.block), :block_taken)
    refuse_unless(one.quarters == 0 or not @blocks[one.block].is_upright, :not_upright)
    @laid.push(one)
  }

  refuse_unless(placed.all(one => @clashes_of(one).all(it => accepted.has(it))), :surprise_clash)
}

fn Model.replan(edit self, quilt: Int, was: Shape, now: Shape, agreed: [Int]) {
  refuse_unless(@quilts[quilt].stage is :open, :not_open)
  refuse_unless(@quilts[quilt].shape == was, :stale_form)
  cut = @laid_in(quilt).filter(it => it.row > now.arrangers.size or it.column > now.columns)
  refuse_unless(cut.all(it => agreed.has(it.block)), :surprise_cut)
  @quilts[quilt].shape = now
  @laid.retain(it => not cut.has(it))
  @pleas.retain(plea => [plea.deal.got, plea.deal.given].all(it => {
    it.quilt != quilt or (now.has(it) and now.arrangers[it.row - 1] == was.arrangers[it.row - 1])
  }))
}

fn Model.correct(
  edit self,
  mover: Person,
  block: Int,
  was: Sewn,
  now: Sewn,
  accepted: [(Int, Seam)],
) {
  refuse_unless(mover is :cora or mover == maker_of(block), :not_maker)
  refuse_unless(@blocks[block] == was, :stale_form)
  refuse_unless(not @gone.any(fabric => now.has(fabric)), :fabric_gone)
  added = @clashes_added(block, now)
  if @laid.first_where(it => it.block == block) is some(laid) {
    refuse_unless(@quilts[laid.quilt].stage is :open, :not_open)
    refuse_unless(laid.quarters == 0 or not now.is_upright, :not_upright)
    Laid { quilt, row, column, .. } = copy laid
    if now.digits != was.digits and @quilts[quilt].shape.arrangers[row - 1] != mover {
      @remarks.push(Remark {
        quilt,
        author: mover,
        verb: "corrected",
        subject: "row {row}, column {column}",
        clash_count: added.size,
      })
    }
  }

  refuse_unless(added.all(it => accepted.has(it)), :surprise_correction)
  @blocks[block] = now
}

pub fn Model.clashes_added(self, block: Int, now: Sewn) -> List<(Int, Seam)> {
  var corrected = copy self
  corrected.blocks[block] = now
  corrected.all_clashes().filter(it => not @all_clashes().has(it))
}

fn Model.all_clashes(self) -> List<(Int, Seam)> {
  List.filled_by(@quilts.size, i => i).flat_map(quilt => @clashes_in(quilt).map(it => (quilt, it)))
}

fn Sewn.has_edge(self, fabric: Int) -> Bool { "{@digits}".contains("{fabric}") }
fn Sewn.has(self, fabric: Int) -> Bool { @middle == fabric or @has_edge(fabric) }

fn Model.recolor(edit self, mover: Person, fabric: Int, was: u8, now: u8) {
  refuse_unless(not @gone.has(fabric), :fabric_gone)
  refuse_unless(mover is not :bo, :not_adder)
  for block, sewn in @blocks {
    if mover is :cora or not sewn.has(fabric) { continue }
    is_finished = @laid.any(it => it.block == block and @quilts[it.quilt].stage is :finished)
    refuse_unless(not is_finished, :in_finished_quilt)
    refuse_unless(maker_of(block) is :ann, :in_anothers_block)
  }

  refuse_unless(@reds[fabric - 1] == was, :stale_form)
  @reds[fabric - 1] = now
}

fn Model.finish(edit self, quilt: Int, seen: Model) {
  (shape, laid) = (copy @quilts[quilt].shape, @laid_in(quilt))
  refuse_unless(@quilts[quilt].stage is not :deleted, :not_open)
  is_as_seen = laid == seen.laid_in(quilt)
    and laid.all(it => @blocks[it.block] == seen.blocks[it.block])
    and shape.columns == seen.quilts[quilt].shape.columns
    and shape.arrangers.size == seen.quilts[quilt].shape.arrangers.size
  refuse_unless(is_as_seen, :stale_form)
  refuse_unless(laid.size == shape.columns * shape.arrangers.size, :has_gap)
  refuse_unless(@clashes_in(quilt).is_empty(), :has_clash)
  @quilts[quilt].stage = :finished
  @pleas.retain(it => it.deal.got.quilt != quilt)
}

// ## Merging

fn Model.merge(edit self, from: Int, into: Int, seen_reds: [u8], accepted: [(Int, Seam)]) {
  refuse_unless(from != into, :into_itself)
  refuse_unless(not @gone.has(from) and not @gone.has(into), :fabric_gone)
  refuse_unless([from, into].all(it => @reds[it - 1] == seen_reds[it - 1]), :stale_form)
  changed = @laid.filter(it => @blocks[it.block].has(from))
  refuse_unless(changed.all(it => @quilts[it.quilt].stage is :open), :changes_finished)
  added = @clashes_of_merge(from, into)
  refuse_unless(added.all(it => accepted.has(it)), :surprise_merge)
  for quilt in 0..@quilts.size {
    if not changed.any(it => it.quilt == quilt and @blocks[it.block].has_edge(from)) { continue }
    (subject, clash_count) = ("{from} into {into}", added.count(it => it.0 == quilt))
    @remarks.push(Remark { quilt, author: :cora, verb: "merged", subject, clash_count })
  }

  @blocks = @blocks.map(it => it.merged(from, into))
  @gone.push(from)
}

fn Sewn.merged(self, from: Int, into: Int) -> Sewn {
  digits = "{@digits}".replace("{from}", "{into}").to_int() else panic("they're digits")
  Sewn { ..self, digits, middle: if @middle == from { into } else { @middle } }
}

// The clashes that there would be at seams that have none now.
pub fn Model.clashes_of_merge(self, from: Int, into: Int) -> List<(Int, Seam)> {
  merged = Model { ..self, blocks: @blocks.map(it => it.merged(from, into)) }
  merged.all_clashes().filter(((quilt, seam)) => {
    not @clashes_in(quilt).any(it => Seam { ..it, fabric: seam.fabric } == seam)
  })
}

// ## Trades

fn Shape.has(self, one: Laid) -> Bool { one.row <= @arrangers.size and one.column <= @columns }

fn share_a_place(a: Laid, b: Laid) -> Bool {
  a.quilt == b.quilt and a.row == b.row and a.column == b.column
}

pub fn Model.laid_at_either(self, a: Laid, b: Laid) -> List<Laid> {
  @laid_in(a.quilt).filter(it => share_a_place(it, a) or share_a_place(it, b))
}

fn Model.propose(edit self, mover: Person, deal: Deal, seen_arranger: Person?) {
  Frame { shape, stage } = copy @quilts[deal.got.quilt]
  refuse_unless(stage is :open, :not_open)
  refuse_unless(shape.has(deal.got) and shape.arrangers[deal.got.row - 1] == mover, :not_own_place)
  refuse_unless(shape.has(deal.given), :nobody_to_ask)
  asked = shape.arrangers[deal.given.row - 1] else fail Refusal.nobody_to_ask
  refuse_unless(seen_arranger == asked, :stale_form)
  if asked == mover { return @trade(deal) }

  if @hold_on(deal) is some(refusal) { fail refusal }
  @pleas.retain(it => not share_a_place(it.deal.got, deal.got))
  @plea_count += 1
  @pleas.push(Plea { number: @plea_count, asker: mover, asked, deal })
}

fn Model.answer(edit self, mover: Person, plea: Plea, is_yes: Bool) {
  @end(plea)
  refuse_unless(mover == plea.asked, :not_asked)
  if is_yes { @trade(plea.deal) }
  Laid { quilt, row, column, .. } = plea.deal.got
  verb: Text = if is_yes { "accepted" } else { "declined" }
  @remarks.push(Remark {
    quilt,
    author: mover,
    verb,
    subject: "row {row}, column {column}",
    clash_count: 0,
  })
}

fn Model.end(edit self, plea: Plea) {
  _ = @pleas.remove(@pleas.find(plea) else fail Refusal.request_gone)
}

fn Model.trade(edit self, deal: Deal) {
  refuse_unless(@laid_at_either(deal.got, deal.given) == deal.seen, :not_as_seen)
  @laid.retain(it => not deal.seen.has(it))
  for one in [deal.got, deal.given] {
    refuse_unless(@unused().has(one.block), :block_taken)
    refuse_unless(one.quarters == 0 or not @blocks[one.block].is_upright, :not_upright)
    @laid.push(one)
  }

  refuse_unless([deal.got, deal.given].all(it => @clashes_of(it).is_empty()), :trade_clash)
}

pub fn Model.hold_on(self, deal: Deal) -> Refusal? {
  var tried = copy self
  tried.trade(deal) catch refusal { return refusal }
  none
}
