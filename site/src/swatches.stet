// Draws fabrics. Each is an SVG pattern, which any shape on the page can be filled with.
import ../../share/cloth { Cloth, FabricId }
import ../../src/fabrics { ListedFabric }

// Draw this once on the page.
pub view FabricPatterns(stash: List<ListedFabric>) {
  <svg class="fabric-patterns" aria-hidden="true">
    <defs>
      for fabric in stash { <FabricPattern id={fabric.id} cloth={fabric.cloth}/> }
    </defs>
  </svg>
}

// One repeat of the print, in a drawing where a block is 100 units wide.
pub view FabricPattern(id: FabricId, cloth: Cloth) {
  <pattern
    id="fabric-{id}"
    width="12.5"
    height="12.5"
    viewBox="0 0 12 12"
    patternUnits="userSpaceOnUse"
  >
    // This overlaps the next repeat, so that no hairline shows between the two.
    <rect x="-1" y="-1" width="14" height="14" fill="{cloth.color}"/>
    <g fill="{cloth.ink}">
      match cloth.print {
        :solid => {}
        :dots => {
          <circle cx="3" cy="3" r="1.2"/>
          <circle cx="9" cy="9" r="1.2"/>
        }
        :stripes => <path d="M2 -1h1.4v14h-1.4zM8 -1h1.4v14h-1.4z"/>
        :gingham => {
          <rect x="3" y="-1" width="6" height="14" opacity=".45"/>
          <rect x="-1" y="3" width="14" height="6" opacity=".45"/>
        }
        :sprigs => {
          <circle cx="3.5" cy="2.3" r=".9"/>
          <circle cx="2.3" cy="4.3" r=".9"/>
          <circle cx="4.7" cy="4.3" r=".9"/>
          <path d="M7.5 11q0-3.5 3.5-3.5q0 3.5-3.5 3.5z"/>
        }
      }
    </g>
  </pattern>
}

// A piece of one fabric. It takes its size from the style sheet, and its print doesn't stretch.
pub view Swatch(fabric_id: FabricId) {
  <svg class="swatch" aria-hidden="true">
    <rect width="100%" height="100%" fill="url(#fabric-{fabric_id})"/>
  </svg>
}
