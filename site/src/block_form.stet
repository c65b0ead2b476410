// The form in which a member records a block, with a picture that follows what they choose.
import editing { Draft }
import ../../share/block { Design, Edges, Pattern, Side }
import ../../share/cloth { FabricId }
import ../../src/fabrics { ListedFabric }
import ./block_art { BlockArt }
import ./fabric_picker { FabricPicker }
import ./frame { Field }

// A part of a block that has a fabric.
pub type Part = edge(Side) | center

// `on.missing` says that this part needs a fabric that isn't listed yet. `saved` is the block as
// it's now recorded, if it's being corrected.
pub view DesignFields(
  edit design: Draft<Design>,
  stash: List<ListedFabric>,
  saved: Design? = none,
  on.missing: Part,
) {
  live preview = preview_of(@design)

  <div class="design-fields">
    <div class="compass">
      <FabricPicker
        title="Top edge"
        stash={stash}
        choice={edit @design.edges.top}
        saved={saved?.edges.top}
        on.missing={on.missing(:edge(:top))}
      />
      <FabricPicker
        title="Right edge"
        stash={stash}
        choice={edit @design.edges.right}
        saved={saved?.edges.right}
        on.missing={on.missing(:edge(:right))}
      />
      <FabricPicker
        title="Bottom edge"
        stash={stash}
        choice={edit @design.edges.bottom}
        saved={saved?.edges.bottom}
        on.missing={on.missing(:edge(:bottom))}
      />
      <FabricPicker
        title="Left edge"
        stash={stash}
        choice={edit @design.edges.left}
        saved={saved?.edges.left}
        on.missing={on.missing(:edge(:left))}
      />
      <div class="preview"><BlockArt design={@preview}/></div>
      if @design.edges.top.value() is some(top) {
        <button
          type="button"
          class="link same-edges"
          on.click={@design.edges.set(Edges { top, right: top, bottom: top, left: top })}
        >
          "Use on all four edges"
        </button>
      }
    </div>
    <div class="stack">
      <Field label="Name" value={edit @design.name} placeholder="Evening star" required/>
      <fieldset class="patterns">
        <legend>"Which is it most like?"</legend>
        for pattern in Pattern.all {
          <label>
            <input type="radio" name="pattern" value={pattern.name} checked={edit @design.pattern}/>
            <BlockArt design={Design { ..@preview, pattern }}/>
            {pattern.label}
          </label>
        }
      </fieldset>
      <FabricPicker
        title="Fabric in the middle"
        stash={stash}
        choice={edit @design.center}
        saved={saved?.center}
        on.missing={on.missing(:center)}
      />
      <label>
        <input type="checkbox" checked={edit @design.is_upright}/>
        "It has to stay upright"
      </label>
    </div>
  </div>
}

pub fn set_fabric(edit design: Draft<Design>, part: Part, id: FabricId) {
  match part {
    :edge(:top) => design.edges.top.set(id)
    :edge(:right) => design.edges.right.set(id)
    :edge(:bottom) => design.edges.bottom.set(id)
    :edge(:left) => design.edges.left.set(id)
    :center => design.center.set(id)
  }
}

// No fabric has this id, so a part that hasn't been chosen is drawn in plain muslin.
const not_chosen = -1

fn preview_of(design: Draft<Design>) -> Design {
  Design {
    name: "Preview",
    pattern: design.pattern.value() else :star,
    edges: Edges {
      top: design.edges.top.value() else not_chosen,
      right: design.edges.right.value() else not_chosen,
      bottom: design.edges.bottom.value() else not_chosen,
      left: design.edges.left.value() else not_chosen,
    },
    center: design.center.value() else not_chosen,
    is_upright: false,
  }
}
