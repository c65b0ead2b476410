// A circle with realistic data in it, for tests and for taking pictures with `stet eval`.
import calls { Edit }
import colors
import random
import server/scenarios { TestClient }
import ../share/block { Design, Edges, Pattern }
import ../share/cloth { Cloth, Print }
import ./account { coordinator }
import ./people { invited }
import ./fabrics
import ./blocks

const sample_fabrics: [(Str, Str, Print, Str)] = [
  ("Indigo dots", "#2c4272", :dots, "#dfe6f3"),
  ("Turkey red", "#a9323a", :solid, "#ffffff"),
  ("Mustard sprig", "#dca63c", :sprigs, "#fbf0d0"),
  ("Sage gingham", "#eef0e2", :gingham, "#5f8460"),
  ("Rose calico", "#e3a9a4", :sprigs, "#9c3d4a"),
  ("Blue ticking", "#ece7da", :stripes, "#5b7fa6"),
  ("Pine", "#3c6654", :solid, "#ffffff"),
]

const sample_names: [Str] = ["Morning", "Harvest", "Granny's", "Winter", "Prairie"]

// Returns Ann, Bea and Dot, who have made `count` blocks between them.
pub fn sample_circle(count: Int = 30) -> List<TestClient> {
  _ = coordinator().send(Server.account.rename(Edit.of("Coordinator", "Cora")))
  members = ["Ann", "Bea", "Dot"].map(name => invited(name).0)
  for (name, color, print, ink) in sample_fabrics {
    cloth = Cloth { name, color: hex(color), print, ink: hex(ink) }
    _ = members[0].send(Server.fabrics.add(cloth))
  }

  var rng = random.new(7)
  for number in 0..count {
    var ids = List.filled_by(sample_fabrics.size, i => i + 1)
    rng.shuffle(edit ids)
    pattern = Pattern.all[number % Pattern.all.size]
    edges = Edges {
      top: ids[0],
      right: ids[1],
      bottom: ids[number % 2 * 2],
      left: ids[1 + number % 3],
    }

    name: Text = "{sample_names[(number / 10 + number) % 5]} {pattern.name}"
    design = Design { name, pattern, edges, center: ids[6], is_upright: pattern.is_picture }
    _ = members[number % 3].send(Server.blocks.add(design))
  }

  members
}

fn hex(text: Str) -> colors.Color { colors.parse(text) else panic("that's no color") }
