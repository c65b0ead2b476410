// What a visitor sees: a small quilt that's made up, beside the form to sign in.
import colors { rgb }
import ../../share/block { Block, Design, Edges, Pattern, Piece }
import ../../share/cloth { Cloth }
import ../../share/layout { Grid, Layout }
import ./patchwork { QuiltPicture }
import ./sign_in { SignInForm }
import ./swatches { FabricPattern }

const cream = rgb(251, 245, 233)

const sampler_cloths: List<Cloth> = [
  Cloth { name: "Indigo", color: rgb(44, 66, 114), print: :dots, ink: cream },
  Cloth { name: "Madder", color: rgb(169, 50, 58), print: :solid, ink: cream },
  Cloth { name: "Mustard", color: rgb(220, 166, 60), print: :sprigs, ink: cream },
  Cloth { name: "Sage", color: cream, print: :gingham, ink: rgb(95, 132, 96) },
  Cloth { name: "Rose", color: rgb(227, 169, 164), print: :sprigs, ink: rgb(156, 61, 74) },
]

const sampler_patterns: List<Pattern> = [
  :star, :heart, :pinwheel, :sailboat, :flower, :house, :diamond, :tree, :star,
]

pub view Welcome() {
  <main class="welcome">
    <svg class="fabric-patterns" aria-hidden="true">
      for id, cloth in sampler_cloths key id { <FabricPattern id={id} cloth={cloth}/> }
    </svg>
    <QuiltPicture layout={sampler()}/>
    <div class="stack">
      <hgroup>
        <h1>"Group Quilt"</h1>
        <p>"Turn and place everyone's blocks, so that no fabric meets itself across a seam."</p>
      </hgroup>
      <SignInForm/>
    </div>
  </main>
}

fn sampler() -> Layout {
  var layout = Layout { grid: Grid { rows: 3, columns: 3 } }
  for index, spot in layout.grid.spots() {
    (upper, side) = (index % 5, (index + 2) % 5)
    edges = Edges { top: upper, right: side, bottom: upper, left: side }
    pattern = sampler_patterns[index]
    design = Design { name: "Sampler", pattern, edges, center: (index + 1) % 5, is_upright: false }
    layout.pieces[spot] = Piece {
      block: Block { id: "{index}", maker: "", design },
      turn: :as_made,
    }
  }

  layout
}

expect sampler().is_ready()
