import server/scenarios
import ../share/layout { Line }
import ./account { coordinator, joined }
import ./main { play }
import ./people { id_of, invited }
import ./quilts

with scenarios

// Each row goes to the member with that name, or to nobody if it's "".
pub fn plan_for(columns: Line, names: [Str]) -> Plan {
  cora = coordinator()
  arrangers = names.map(name => if name.is_empty() { none } else { some(id_of(cora, name)) })
  Plan { name: "Spring", columns, arrangers }
}

pub fn start_quilt(columns: Line, names: [Str]) -> Text {
  coordinator().send(Server.planning.start(plan_for(columns, names)))
}

test "a coordinator starts a quilt, and each member sees which rows are theirs" {
  play(() => {
    ((ann, _), _) = (invited("ann"), invited("bo"))
    quilt = ann.send(Server.quilts.one(start_quilt(5, ["bo", "ann", "", "ann"])))
    expect quilt.layout.grid.rows == 4 and quilt.layout.grid.columns == 5
    expect quilt.rows.map(row => row.arranger else "nobody") == ["bo", "ann", "nobody", "ann"]
    expect quilt.rows.filter(row => row.is_mine).map(row => row.number) == [2, 4]
  })
}

test "a member can't start, change or delete a quilt" {
  play(() => {
    (ann, _) = invited("ann")
    (id, plan, all_mine) = (start_quilt(2, [""]), plan_for(2, [""]), plan_for(2, ["ann"]))
    expect ann.send(Server.planning.start(plan)) fails e and e.kind is :forbidden
    expect ann.send(Server.planning.update(id, Edit.of(plan, all_mine))) fails e
      and e.kind is :forbidden
    expect ann.send(Server.planning.delete(id, Seen.of(plan))) fails e and e.kind is :forbidden
  })
}

test "a row only goes to someone in the circle, though it stays with someone who leaves" {
  play(() => {
    ((_, ann_id), _, cora) = (invited("ann"), joined("mal"), coordinator())
    cora.send(Server.people.invite("eve", "eve@example.com"))
    id = start_quilt(2, ["ann"])
    cora.send(Server.people.set_disabled(ann_id, true))

    saved = plan_for(2, ["ann"])
    for name in ["ann", "mal", "eve"] {
      expect cora.send(Server.planning.update(id, Edit.of(saved, plan_for(2, [
        "ann",
        name,
      ])))) fails e and e.message == "Row 2 can only be given to someone who is in the circle."
    }

    expect start_quilt(2, ["mal"]) fails e and e.kind is :invalid
    _ = cora.send(Server.planning.update(id, Edit.of(saved, plan_for(3, ["ann", "cora"]))))
  })
}

test "a plan that has changed isn't overwritten or deleted from a page that's behind" {
  play(() => {
    (cora, id, first) = (coordinator(), start_quilt(2, [""]), plan_for(2, [""]))
    _ = cora.send(Server.planning.update(id, Edit.of(first, plan_for(3, [""]))))
    expect cora.send(Server.planning.update(id, Edit.of(first, plan_for(2, ["cora"])))) fails e
      and e.code == "changed_elsewhere"
    expect cora.send(Server.planning.delete(id, Seen.of(first))) fails e
      and e.code == "changed_elsewhere"

    cora.send(Server.planning.delete(id, Seen.of(plan_for(3, [""]))))
    expect cora.send(Server.quilts.one(id)) fails e and e.message == "That quilt has been deleted."
  })
}
