// Follows the example in README.md, step by step.
import test_tabs { BrowserTab, css, open_tab }
import server/scenarios
import ./account { sign_in_by_form }
import ./blocks { choose }
import ./main { play }

with scenarios, test_tabs

fn begin_block(tab: BrowserTab, name: Str, edges: Str, middle: Str) {
  tab.click("Record a block")
  tab.type("Name", name)
  choose(tab, "Top edge", edges)
  tab.click("Use on all four edges")
  choose(tab, "Fabric in the middle", middle)
}

test "a new coordinator gets from signing in to a finished quilt's sewing sheet" {
  play(() => {
    tab = open_tab("/")
    sign_in_by_form(tab, "cora", "a-password")
    tab.click("Fabrics")
    for name in ["Red", "Blue"] {
      tab.click("Add a fabric")
      tab.type("Name", name)
      tab.click("Add fabric")
    }

    tab.click("Blocks")
    begin_block(tab, "Rose", "Red", "Blue")
    tab.click("It has to stay upright")
    tab.click("Add to the basket")
    begin_block(tab, "Star", "Blue", "Red")
    choose(tab, "Left edge", "Red")
    tab.click("Add to the basket")

    tab.click("Quilts")
    tab.click("Start a quilt")
    tab.type("Name", "Spring")
    for _ in 0..3 { tab.click("One row fewer") }
    for _ in 0..2 { tab.click("One column fewer") }
    tab.click("Share out the open rows")
    tab.click("Start the quilt")

    tab.click("Row 1, column 1: empty")
    expect tab.texts(css(".fits > li:first-child .turn")) == ["as made"]
    tab.click("Rose, as made")
    tab.click("Row 1, column 2: empty")
    expect tab.texts(css(".fits .turn")) == ["turned right", "upside down", "turned left"]
    tab.click("Star, upside down")

    for label in ["Close", "Finish the quilt", "Sewing sheet"] { tab.click(label) }
    cells = tab.texts(css("tbody td")).filter(cell => not cell.is_empty())
    expect tab.is_visible("Finished")
    expect cells.chunks(6).map(it => it.join("|"))
      == ["Rose|1|1|as made|Red|Coordinator", "Star|1|2|upside down|Blue|Coordinator"]
  })
}
