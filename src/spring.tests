// A small quilt in which one member's work depends on another's.
import calls { Seen }
import server/scenarios { TestClient }
import ../share/block { Design }
import ../share/layout { at }
import ./account { coordinator }
import ./arranging { placing }
import ./blocks { design_of }
import ./fabrics { solid }
import ./people { invited }
import ./planning { start_quilt }
import ./quilts

// Bo has added these, so Red is fabric 1.
pub const spring_fabrics: List<Text> = ["Red", "Blue", "Green", "Gold"]

// Spring has one row, which is Ann's. Column 1 has her Heart, as made. Column 2 has Bo's Star,
// which is turned right, so that its bottom edge lies on the left.
pub data Spring { ann: TestClient, bo: TestClient, quilt: Text, heart_id: Text, star_id: Text }

pub fn heart(digits: Int = 1111) -> Design {
  Design { ..design_of(digits), name: "Heart", center: 4 }
}

pub fn star(digits: Int = 2222) -> Design {
  Design { ..design_of(digits), name: "Star", center: 4 }
}

pub fn start_spring() -> Spring {
  ((ann, _), (bo, _)) = (invited("Ann"), invited("Bo"))
  for name in spring_fabrics { _ = bo.send(Server.fabrics.add(solid(name))) }
  quilt = start_quilt(2, ["Ann"])
  (heart_id, star_id) = (ann.send(Server.blocks.add(heart())), bo.send(Server.blocks.add(star())))
  ann.send(placing(quilt, at(1, 1), heart_id))
  ann.send(placing(quilt, at(1, 2), star_id, :right))
  Spring { ann, bo, quilt, heart_id, star_id }
}

pub fn Spring.finish(self) {
  layout = @ann.send(Server.quilts.one(@quilt)).layout
  coordinator().send(Server.planning.finish(@quilt, Seen.of(layout)))
}
