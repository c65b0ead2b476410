import calls { Seen }
import test_tabs { css }
import server/scenarios { becomes_true }
import ./account { coordinator }
import ./arranging { start_bee }
import ./main { play }
import ./planning { Progress, start_quilt }

with scenarios, test_tabs

test "a note is shown on its own quilt, newest first, and its author can remove it" {
  play(() => {
    bee = start_bee()
    bee.bo.send(Server.notes.add(start_quilt(1, ["bo"]), "Elsewhere"))
    bee.bo.send(Server.notes.add(bee.quilt, "First"))
    (tab, bos) = (bee.open(bee.ann), bee.open(bee.bo))
    tab.click("Notes (1)")
    tab.type("Your note", "Second")
    tab.click("Leave a note")
    expect tab.texts(css(".notes p")) == ["Second", "First"] and tab.value("Your note") == ""
    expect tab.texts(css(".notes strong")) == ["ann", "bo"]
    expect becomes_true(2s, () => bos.is_visible("Notes (2)"))

    expect not tab.is_visible("Remove the note “First”")
    tab.click("Remove the note “Second”")
    tab.click("Remove it")
    expect tab.texts(css(".notes p")) == ["First"]
  })
}

test "only its author or a coordinator removes a note, and a quilt's notes go with it" {
  play(() => {
    (bee, cora) = (start_bee(), coordinator())
    for text in ["First", "Second"] { bee.bo.send(Server.notes.add(bee.quilt, text)) }
    removal = Server.notes.remove(bee.quilt, bee.ann.send(Server.notes.list(bee.quilt))[0].id)
    expect bee.ann.send(removal) fails e and e.kind is :forbidden
    cora.send(removal)
    expect bee.ann.send(Server.notes.list(bee.quilt)).map(note => note.text) == ["First"]

    cora.send(Server.planning.delete(bee.quilt, Seen.of(Progress {
      name: "Spring",
      block_count: 0,
    })))

    expect bee.ann.send(Server.notes.list(bee.quilt)).is_empty()
    expect bee.bo.send(Server.notes.add(bee.quilt, "Too late")) fails e and e.kind is :not_found
  })
}

test "a half-written note is kept while its author looks at something else" {
  play(() => {
    bee = start_bee()
    tab = bee.open(bee.bo)
    tab.click("Notes (0)")
    tab.type("Your note", "Could I have")
    match each("place", "tab", "reload") {
      "place" => for label in ["Row 1, column 1: empty", "Close"] { tab.click(label) }
      "tab" => tab.click("Arrange")
      else => tab.reload()
    }

    tab.click("Notes (0)")
    expect becomes_true(2s, () => tab.value("Your note") == "Could I have")
    tab.click("Leave a note")
    tab.reload()
    tab.click("Notes (1)")
    expect tab.texts(css(".notes p")) == ["Could I have"] and tab.value("Your note") == ""
  })
}

test "a half-written note can still be read after its quilt is deleted" {
  play(() => {
    bee = start_bee()
    tab = bee.open(bee.bo)
    tab.click("Notes (0)")
    tab.type("Your note", "Could I have")
    progress = Progress { name: "Spring", block_count: 0 }
    coordinator().send(Server.planning.delete(bee.quilt, Seen.of(progress)))
    tab.reload()
    expect tab.is_visible("That quilt has been deleted.") and tab.is_visible("Could I have")
  })
}
