import calls { Seen }
import test_tabs { css }
import server/scenarios { becomes_true }
import ./circle { start_empty }
import ./main { play }
import ./planning { Progress, start_quilt }

with scenarios, test_tabs

test "a note is shown on its own quilt, newest first, and its author can remove it" {
  play(() => {
    circle = start_empty()
    circle.bo.send(Server.notes.add(start_quilt(1, ["Bo"]), "Elsewhere"))
    circle.bo.send(Server.notes.add(circle.quilt, "First"))
    (tab, bos) = (circle.open(circle.ann), circle.open(circle.bo))
    tab.click("Notes (1)")
    tab.type("Your note", "Second")
    tab.click("Leave a note")
    expect tab.texts(css(".notes p")) == ["Second", "First"] and tab.value("Your note") == ""
    expect tab.texts(css(".notes strong")) == ["Ann", "Bo"]
    expect becomes_true(2s, () => bos.is_visible("Notes (2)"))

    expect not tab.is_visible("Remove the note “First”")
    tab.click("Remove the note “Second”")
    tab.click("Remove it")
    expect tab.texts(css(".notes p")) == ["First"]
  })
}

test "only its author or a coordinator removes a note, and a quilt's notes go with it" {
  play(() => {
    circle = start_empty()
    for text in ["First", "Second"] { circle.bo.send(Server.notes.add(circle.quilt, text)) }
    removal =
      Server.notes.remove(circle.quilt, circle.ann.send(Server.notes.list(circle.quilt))[0].id)
    expect circle.ann.send(removal) fails e and e.kind is :forbidden
    circle.cora.send(removal)
    expect circle.ann.send(Server.notes.list(circle.quilt)).map(note => note.text) == ["First"]

    circle.cora.send(Server.planning.delete(circle.quilt, Seen.of(Progress {
      name: "Spring",
      block_count: 0,
    })))

    expect circle.ann.send(Server.notes.list(circle.quilt)).is_empty()
    expect circle.bo.send(Server.notes.add(circle.quilt, "Too late")) fails e
      and e.kind is :not_found
  })
}

test "a half-written note is kept while its author looks at something else" {
  play(() => {
    circle = start_empty()
    tab = circle.open(circle.bo)
    tab.click("Notes (0)")
    tab.type("Your note", "Could I have")
    match each("place", "tab", "reload") {
      "place" => for label in ["Row 1, column 1: empty", "Close"] { tab.click(label) }
      "tab" => tab.click("Arrange")
      else => tab.reload()
    }

    tab.click("Notes (0)")
    expect becomes_true(2s, () => tab.value("Your note") == "Could I have")
    tab.click("Leave a note")
    tab.reload()
    tab.click("Notes (1)")
    expect tab.texts(css(".notes p")) == ["Could I have"] and tab.value("Your note") == ""
  })
}

test "a half-written note can still be read after its quilt is deleted" {
  play(() => {
    circle = start_empty()
    tab = circle.open(circle.bo)
    tab.click("Notes (0)")
    tab.type("Your note", "Could I have")
    progress = Progress { name: "Spring", block_count: 0 }
    circle.cora.send(Server.planning.delete(circle.quilt, Seen.of(progress)))
    tab.reload()
    expect tab.is_visible("That quilt has been deleted.") and tab.is_visible("Could I have")
  })
}
