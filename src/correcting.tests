// Correcting a block that's in a quilt.
import test_tabs { BrowserTab, css }
import server/scenarios { wait }
import ../share/block { Design }
import ../share/layout { at }
import ../share/steps { Pick, Step }
import ./account { coordinator }
import ./arranging { placing }
import ./blocks { choose, correcting, drawn_edges }
import ./main { play }
import ./notes
import ./planning { start_quilt }
import ./spring { Spring, heart, star, start_spring }

with scenarios, test_tabs

fn edit_star(spring: Spring) -> BrowserTab { spring.bo.open_tab("/blocks/{spring.star_id}/edit") }

fn saved_star(spring: Spring) -> Design {
  spring.bo.send(Server.blocks.to_edit(spring.star_id)).block.design
}

// Each note on Spring, after its author's name, with the oldest first.
fn notes_on(spring: Spring) -> List<Text> {
  spring.ann.send(Server.notes.list(spring.quilt)).reversed().map(it => "{it.author}: {it.text}")
}

const star_note = "Bo: I corrected the edges of Star, in row 1, column 2."

fn note_with(fabric: Str) -> Text {
  "{star_note} {fabric} now meets itself in row 1, between columns 1 and 2."
}

fn save_with(tab: BrowserTab, picker: Str, fabric: Str) {
  choose(tab, picker, fabric)
  tab.click("Save")
}

fn warns_of(tab: BrowserTab, fabric: Str) -> Bool {
  warning: Text = "{fabric} would meet itself in Spring, in row 1, between columns 1 and 2."
  tab.is_visible("Make 1 clash?") and tab.is_visible(warning)
}

fn say_no(tab: BrowserTab) { tab.click(css("dialog button", text: "Cancel")) }

fn correct_heart(spring: Spring, was: Int, now: Int) {
  _ = spring.ann.send(correcting(spring.ann, spring.heart_id, heart(was), heart(now)))
}

fn take_out_star(spring: Spring) {
  step = Step { spot: at(1, 2), was: Pick { block_id: spring.star_id, turn: :right } }
  spring.ann.send(Server.arranging.arrange(spring.quilt, [step], []))
}

test "a correction that would add a clash is asked about, and one that's there already isn't" {
  play(() => {
    spring = start_spring()
    tab = edit_star(spring)
    save_with(tab, "Bottom edge", "Red")
    expect warns_of(tab, "Red")
    say_no(tab)
    wait(5s)
    expect saved_star(spring) == star() and drawn_edges(tab, ".preview") == "2212"
    expect notes_on(spring).is_empty()

    tab.click("Save")
    tab.click("Do it anyway")
    expect saved_star(spring) == star(2212) and tab.address() == "/blocks"
    anns = spring.ann.open_tab("/quilts/{spring.quilt}")
    expect anns.count(css(".seam")) == 1
    anns.click("Notes (1)")
    expect anns.texts(css(".notes :is(strong, p)")).join(": ") == note_with("Red")

    tab.click("Edit Star")
    save_with(tab, "Top edge", "Green")
    expect saved_star(spring) == star(3212) and notes_on(spring) == [note_with("Red"), star_note]
  })
}

test "a correction is judged on the edges as turned, and only new edges leave a note" {
  play(() => {
    spring = start_spring()
    tab = edit_star(spring)
    save_with(tab, "Left edge", "Red")
    expect saved_star(spring) == star(2221) and notes_on(spring) == [star_note]

    tab.click("Edit Star")
    tab.type("Name", "Comet")
    save_with(tab, "Fabric in the middle", "Green")
    expect saved_star(spring) == Design { ..star(2221), name: "Comet", center: 3 }
    expect notes_on(spring) == [star_note]
  })
}

test "a correction waits to be agreed to, if a neighbor changed before the page had heard" {
  play(() => {
    spring = start_spring()
    tab = edit_star(spring)
    choose(tab, "Bottom edge", "Green")
    tab.set_network(:offline)
    anns = spring.ann.open_tab("/blocks/{spring.heart_id}/edit")
    save_with(anns, "Right edge", "Green")
    expect anns.address() == "/blocks"

    tab.click("Save")
    tab.set_network(:ok)
    wait(10s)
    expect warns_of(tab, "Green") and saved_star(spring) == star()
    expect notes_on(spring).is_empty()
    tab.click("Do it anyway")
    expect saved_star(spring) == star(2232) and notes_on(spring) == [note_with("Green")]
  })
}

test "a correction waits to be agreed to, if the block was placed while it was on its way" {
  play(() => {
    spring = start_spring()
    take_out_star(spring)
    tab = edit_star(spring)
    tab.set_network(:late_request(1500ms))
    save_with(tab, "Bottom edge", "Red")
    spring.ann.send(placing(spring.quilt, at(1, 2), spring.star_id, :right))
    wait(5s)
    expect warns_of(tab, "Red") and saved_star(spring) == star()
  })
}

test "agreeing to one clash doesn't agree to another that comes while they decide" {
  play(() => {
    spring = start_spring()
    tab = edit_star(spring)
    choose(tab, "Left edge", "Green")
    save_with(tab, "Bottom edge", "Red")
    expect warns_of(tab, "Red")
    take_out_star(spring)
    correct_heart(spring, 1111, 1311)
    spring.ann.send(placing(spring.quilt, at(1, 2), spring.star_id))
    tab.click("Do it anyway")
    expect warns_of(tab, "Green") and saved_star(spring) == star()
    tab.click("Do it anyway")
    expect saved_star(spring) == star(2213)
  })
}

test "agreeing to a clash doesn't undo another's correction that came while they decided" {
  play(() => {
    (spring, cora) = (start_spring(), coordinator())
    tab = edit_star(spring)
    save_with(tab, "Bottom edge", "Red")
    _ = cora.send(correcting(cora, spring.star_id, star(), star(3222)))
    wait(1s)
    tab.click("Do it anyway")
    expect saved_star(spring) == star(3222) and drawn_edges(tab, ".preview") == "3212"
    tab.click("Save")  // A form stops the first press after another's change, to point it out.
    expect tab.is_visible("This changed while you were editing.")
    tab.click("Save")
    tab.click("Do it anyway")
    expect saved_star(spring) == star(3212)
  })
}

test "agreeing to a clash in one quilt doesn't agree to the same in another" {
  play(() => {
    (spring, other) = (start_spring(), start_quilt(2, ["Ann"]))
    agreed = correcting(spring.bo, spring.star_id, star(), star(2212))
    take_out_star(spring)
    spring.ann.send(placing(other, at(1, 1), spring.ann.send(Server.blocks.add(heart()))))
    spring.ann.send(placing(other, at(1, 2), spring.star_id, :right))
    expect spring.bo.send(agreed) fails e and e.code == "new_clash"
  })
}

test "a coordinator's correction leaves a note too, which is then like any other" {
  play(() => {
    (spring, cora) = (start_spring(), coordinator())
    _ = cora.send(correcting(cora, spring.heart_id, heart(), heart(3111)))
    expect notes_on(spring) == ["Coordinator: I corrected the edges of Heart, in row 1, column 1."]
    removal = Server.notes.remove(spring.quilt, cora.send(Server.notes.list(spring.quilt))[0].id)
    expect spring.ann.send(removal) fails e and e.kind is :forbidden
    cora.send(removal)
    expect notes_on(spring).is_empty()
  })
}

test "a correction and its one note are saved together or not at all, whatever goes wrong" {
  set_time_limit(5m)
  play(() => {
    spring = start_spring()
    correction = correcting(spring.bo, spring.star_id, star(), star(2212))
    _ = simulate(() => spring.bo.post_call(correction))
    is_saved = saved_star(spring) == star(2212)
    expect notes_on(spring) == if is_saved { [note_with("Red")] } else { [] }
  })
}

test "a correction whose reply is lost is asked about once, and leaves one note" {
  play(() => {
    spring = start_spring()
    tab = edit_star(spring)
    save_with(tab, "Bottom edge", "Red")
    tab.set_network(:lost_reply(1))
    tab.click("Do it anyway")
    wait(10s)
    expect tab.address() == "/blocks" and notes_on(spring) == [note_with("Red")]
  })
}
