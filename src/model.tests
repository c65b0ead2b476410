// Compares the server with a plain model of the brief, over random moves by two members. The model
// shares no code with it, and keeps a block's edges as four digits.
import calls { Edit }
import server/scenarios
import ../share/block { Turn }
import ../share/layout { Clash, at }
import ../share/steps { Pick, Step }
import ./account { coordinator }
import ./arranging { Bee, start_bee }
import ./blocks { add_block }
import ./main { play }
import ./planning { plan_for }
import ./quilts

// With three fabrics, blocks often clash. The last two have to stay upright.
const made: [Int] = [1213, 2331, 1122, 3212, 2131]

type Row = Int where 1 <= it <= 2
type Column = Int where 1 <= it <= 3
type Number = Int where 0 <= it <= 4

// Ann arranges row 1 and Bo row 2, and `mover` is the row of the one who is asking.
type Move =
  | put(mover: Row, row: Row, column: Column, block: Number, turn: Turn, accepts_clashes: Bool)
  | take_out(mover: Row, block: Number)
  | resize(columns: Column)

data Laid { row: Int, column: Int, block: Int, turn: Turn }
data Model { columns: Int = 3, laid: List<Laid> = [] }

// A quarter turn moves the last digit to the front.
fn Laid.digits(self) -> Int {
  var digits = made[@block]
  for _ in 0..Int(@turn) { digits = digits % 10 * 1000 + digits / 10 }
  digits
}

fn count_clashes(laid: [Laid]) -> Int {
  laid.sum(a => laid.count(b => {
    (a.row == b.row and a.column + 1 == b.column and a.digits() / 100 % 10 == b.digits() % 10)
      or (a.column == b.column and a.row + 1 == b.row and a.digits() / 10 % 10 == b.digits() / 1000)
  }))
}

// Returns whether the move is allowed.
fn Model.apply(edit self, move: Move) -> Bool {
  match move {
    :put(mover, row, column, block, turn, accepts_clashes) => {
      new = Laid { row, column, block, turn }
      is_taken = @laid.any(it => it.block == block or (it.row == row and it.column == column))
      if mover != row or column > @columns or is_taken { return false }
      if block >= 3 and turn != :as_made { return false }
      if count_clashes(@laid + [new]) > count_clashes(@laid) and not accepts_clashes {
        return false
      }

      @laid.push(new)
    }
    :take_out(mover, block) => {
      index = @laid.find_where(it => it.block == block and it.row == mover) else return false
      _ = @laid.remove(index)
    }
    :resize(columns) => {
      @columns = columns
      @laid.retain(it => it.column <= columns)
    }
  }

  true
}

// Returns whether the server allowed the move.
fn send_move(bee: Bee, ids: [Text], model: Model, move: Move) -> Bool {
  (mover, step, accepted) = match move {
    :put(mover, row, column, block, turn, accepts_clashes) => {
      step = Step { spot: at(row, column), now: Pick { block_id: ids[block], turn } }
      (mover, step, if accepts_clashes { every_clash() } else { [] })
    }
    :take_out(mover, block) => {
      laid = model.laid.first_where(it => it.block == block)
        else Laid { row: mover, column: 1, block, turn: :as_made }
      was = Pick { block_id: ids[block], turn: laid.turn }
      (mover, Step { spot: at(laid.row, laid.column), was }, List<Clash>())
    }
    :resize(columns) => {
      change = Edit.of(plan_for(model.columns, ["ann", "bo"]), plan_for(columns, ["ann", "bo"]))
      _ = coordinator().send(Server.planning.update(bee.quilt, copy ids, change))
      return true
    }
  }

  call = Server.arranging.arrange(bee.quilt, [step], accepted)
  status = (if mover == 1 { bee.ann.post_call(call) } else { bee.bo.post_call(call) }).status()
  expect status < 500
  status == 200
}

fn every_clash() -> List<Clash> {
  spots = [at(1, 1), at(1, 2), at(1, 3), at(2, 1), at(2, 2), at(2, 3)]
  spots.flat_map(first => {
    spots.flat_map(second => [1, 2, 3].map(fabric => Clash { first, second, fabric }))
  })
}

test "the server agrees with a plain model of the quilt" (moves: [Move; 24]) with scenarios {
  set_time_limit(5m)
  play(() => {
    bee = start_bee()
    ids = List.filled_by(5, number => add_block(bee.ann, made[number], is_upright: number >= 3))
    var model = Model {}
    for move in moves {
      was_allowed = send_move(bee, ids, model, move)
      expect was_allowed == model.apply(move)

      layout = bee.bo.send(Server.quilts.one(bee.quilt)).layout
      expect layout.pieces.size == model.laid.size
      expect layout.clashes().size == count_clashes(model.laid)
      expect bee.bo.send(Server.arranging.basket()).size == 5 - model.laid.size
      for laid in model.laid {
        piece = layout.pieces.get(at(laid.row, laid.column))
        expect piece?.block.id == ids[laid.block] and piece?.turn == laid.turn
      }
    }
  })
}
