// The circle's quilts, as every member sees them.
part meanings/quilts

import server/backend { User }
import ../share/layout { Layout, Line }
import ../share/plan { Plan }
import ./state { SavedQuilt, State, Viewer, viewer_of }

// `arranger` is a name.
pub data Row { key number: Line, arranger: Text?, is_mine: Bool }

pub data Quilt { key id: Text, name: Text, rows: List<Row>, layout: Layout, is_finished: Bool }

// The newest come first.
export query list(user: User, db: State) -> List<Quilt> {
  claim if succeeds {
    every quilt in result { is_true_to(db, quilt) }
  }

  viewer = viewer_of(user)
  db.all_quilts(viewer).map((id, saved) => shown(db, viewer, id, saved)).reversed()
}

export query one(user: User, db: State, id: Text) -> Quilt {
  claim if succeeds { result.id == id and is_true_to(db, result) }

  viewer = viewer_of(user)
  shown(db, viewer, id, db.quilt(viewer, id))
}

fn shown(db: State, viewer: Viewer, id: Str, saved: SavedQuilt) -> Quilt {
  var rows = List<Row>()
  for number in 1..=saved.plan.arrangers.size {
    rows.push(shown_row(db, viewer, saved.plan, number))
  }

  Quilt {
    id,
    name: saved.plan.name,
    rows,
    layout: db.layout(viewer, id),
    is_finished: saved.is_finished,
  }
}

pub fn shown_row(db: State, viewer: Viewer, plan: Plan, number: Line) -> Row {
  Row {
    number,
    arranger: plan.arrangers[number - 1].map(it => db.name_of(viewer, it)),
    is_mine: plan.gives_row(number, viewer.id),
  }
}
