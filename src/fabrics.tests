import colors
import test_tabs { css }
import server/scenarios { TestClient, anonymous, becomes_true }
import ./account { coordinator }
import ./blocks { add_block }
import ./circle { four_fabrics, heart, start_one_row, start_twice_listed }
import ./main { play, play_with_older_fabrics }
import ./merge { Merge }
import ./merging
import ./people { invited }

with scenarios, test_tabs

pub fn solid(name: Str) -> Cloth {
  Cloth { name, color: colors.rgb(170, 0, 0), print: :solid, ink: colors.rgb(0, 0, 0) }
}

test "a new circle has no fabrics, and a visitor can't ask for them" {
  play(() => {
    expect invited("ann").0.send(Server.fabrics.list()).is_empty()
    expect anonymous().send(Server.fabrics.list()) fails e and e.kind is :signed_out
  })
}

test "a member adds a fabric, which is drawn in its colors, and then edits and removes it" {
  play(() => {
    tab = invited("ann").0.open_tab("/fabrics")
    tab.click("Add a fabric")
    tab.type("Name", "Indigo dots")
    tab.type("Color", "#112266")
    tab.type("Print", "Dots")
    tab.type("Print color", "#eeddcc")
    tab.click("Add fabric")
    expect tab.texts(css(".fabric strong")) == ["Indigo dots"]
    expect tab.attribute(css("pattern > rect"), "fill") == "#112266ff"
    expect tab.attribute(css("pattern > g"), "fill") == "#eeddccff"
    expect tab.count(css("pattern circle")) == 2

    tab.click("Edit Indigo dots")
    tab.type("Name", "Navy dots")
    tab.click("Save")
    tab.click("Edit Navy dots")
    tab.click("Remove")
    expect tab.has_text(css("main"), "There are no fabrics yet.")
  })
}

test "no two fabrics have the same name, however it's typed" {
  play(() => {
    ((ann, _), (bo, _)) = (invited("ann"), invited("bo"))
    _ = ann.send(Server.fabrics.add(solid("Écru")))
    expect bo.send(Server.fabrics.add(solid(" éCRU "))) fails e
      and e.message.contains("already has a fabric with that name")

    red = bo.send(Server.fabrics.add(solid("Red")))
    expect bo.send(Server.fabrics.update(red, Edit.of(solid("Red"), solid("écru")))) fails e
      and e.kind is :invalid
    _ = bo.send(Server.fabrics.update(red, Edit.of(solid("Red"), solid("RED"))))
  })
}

test "a fabric can't be listed again by a name that only differs in what can't be seen" {
  play(() => {
    (ann, _) = invited("ann")
    _ = ann.send(Server.fabrics.add(solid("Turkey red")))
    blue = ann.send(Server.fabrics.add(solid("Blue")))
    for name in ["Turkey  red", "Turkey\u{a0}red", "Tur\u{ad}key red", "Turkey red \u{200e}"] {
      expect ann.send(Server.fabrics.add(solid(name))) fails e
        and e.message.contains("already has a fabric with that name")
      expect ann.send(Server.fabrics.update(blue, Edit.of(solid("Blue"), solid(name)))) fails e
        and e.message.contains("already has a fabric with that name")
    }
  })
}

test "a fabric isn't given a name that reads like another's, is blank or overrides its direction" {
  play(() => {
    circle = start_twice_listed()
    for name in ["Café au lait", "Granny's rose", "Blue-gray", "Sky blue"] {
      _ = circle.ann.send(Server.fabrics.add(solid(name)))
    }

    teal = circle.bo.send(Server.fabrics.add(solid("Teal")))
    for (name, reason) in [
      ("Navy\u{2800}", "already has"),
      ("Navy\u{fff9}", "already has"),
      ("\u{202e}yvaN", "afresh"),
      ("\u{202d}Lime", "afresh"),
      ("\u{2800}", "is blank"),
      ("Cafe\u{ad}\u{301} au lait", "already has"),
      ("Granny’s rose", "already has"),
      ("Blue–gray", "already has"),
      ("Sky\u{2800}blue", "already has"),
    ] {
      expect circle.bo.send(Server.fabrics.add(solid(name))) fails e and e.message.contains(reason)
      renaming = Server.fabrics.update(teal, Edit.of(solid("Teal"), solid(name)))
      expect circle.bo.send(renaming) fails e and e.message.contains(reason)
    }

    // The last has a Cyrillic letter.
    for name in ["Cafe au lait", "Grannys rose", "כחול", "N\u{430}vy"] {
      _ = circle.bo.send(Server.fabrics.add(solid(name)))
    }

    tab = circle.bo.open_tab("/fabrics")
    tab.click("Add a fabric")
    tab.type("Name", "\u{202e}yvaN")
    tab.click("Add fabric")
    expect tab.has_text(css("dialog .field-error"), "type it afresh")
  })
}

test "fabrics that are saved under such names keep them, and can be used, changed and merged" {
  names: [Str] = ["Granny's rose", "Granny’s rose", "\u{202e}yvaN", "\u{2800}"]
  play_with_older_fabrics(names, () => {
    cora = coordinator()
    _ = add_block(invited("ann").0, 1234)
    for index, name in names {
      dotted = Cloth { ..solid(name), color: colors.rgb(0, 255, 0), print: :dots }
      _ = cora.send(Server.fabrics.update(index + 1, Edit.of(solid(name), dotted)))
    }

    expect cora.send(Server.fabrics.list()).map(it => it.cloth.name[..]) == names
    (from, into) = each((1, 2), (2, 1), (3, 4), (4, 3))
    preview = cora.send(Server.merging.preview(Merge { from, into }))
    cora.send(Server.merging.confirm(Seen.of(preview.decision)))
    expect cora.send(Server.fabrics.list()).map(it => it.cloth.name[..])
      == names.filter(name => name != names[from - 1])
  })
}

test "only whoever added a fabric, or a coordinator, can change it" {
  play(() => {
    ((ann, _), (bo, _)) = (invited("ann"), invited("bo"))
    red = ann.send(Server.fabrics.add(solid("Red")))
    renaming = Server.fabrics.update(red, Edit.of(solid("Red"), solid("Ruby")))
    expect not bo.open_tab("/fabrics").is_visible("Edit Red")
    expect bo.send(renaming) fails e and e.kind is :forbidden
    expect bo.send(Server.fabrics.remove(red, Seen.of(solid("Red")))) fails e
      and e.kind is :forbidden

    _ = coordinator().send(renaming)
    expect ann.send(Server.fabrics.remove(red, Seen.of(solid("Red")))) fails e
      and e.code == "changed_elsewhere"
  })
}

test "fabrics are listed by name, each with how many blocks it's in" {
  play(() => {
    (ann, _) = invited("ann")
    for name in ["Red", "blue", "Gold"] { _ = ann.send(Server.fabrics.add(solid(name))) }
    _ = [1111, 1212].map(digits => add_block(ann, digits))
    expect ann.open_tab("/fabrics").texts(css(".caption :is(strong, small)"))
      == ["blue", "In 1 block", "Gold", "In 0 blocks", "Red", "In 2 blocks"]
  })
}

// ## Fabrics that others rely on

// The fabrics that this member can change, which have to be just those they're
// offered. Each change is put back.
fn changeable_by(member: TestClient) -> List<Text> {
  var names = List<Text>()
  for fabric in member.send(Server.fabrics.list()) {
    (was, lime) = (copy fabric.cloth, colors.rgb(0, 255, 0))
    for now in [
      Cloth { ..was, name: "Lime" },
      Cloth { ..was, color: lime },
      Cloth { ..was, print: :dots },
      Cloth { ..was, ink: lime },
    ] {
      changing = Server.fabrics.update(fabric.id, Edit.of(was, now))
      if fabric.may_change {
        _ = member.send(changing)
        _ = member.send(Server.fabrics.update(fabric.id, Edit.of(now, was)))
      } else {
        expect member.send(changing) fails e and e.message.contains("Ask a coordinator")
      }
    }

    if fabric.may_change { names.push(was.name) }
  }

  names
}

test "only a coordinator changes a fabric that's in another's block, or in a finished quilt" {
  play(() => {
    circle = start_one_row()
    expect changeable_by(circle.bo) == ["Blue", "Green"]
    expect changeable_by(circle.cora) == four_fabrics
    circle.finish()
    expect changeable_by(circle.bo) == ["Green"]
    expect changeable_by(circle.cora) == four_fabrics
    circle.reopen()
    expect changeable_by(circle.bo) == ["Blue", "Green"]
  })
}

test "a change that was begun is refused once another's block has the fabric, until that's gone" {
  play(() => {
    circle = start_one_row()
    tab = circle.bo.open_tab("/fabrics")
    expect tab.is_visible("Edit Blue") and tab.count(css(".fabric button")) == 2
    tab.click("Edit Green")
    tab.type("Name", "Lime")
    id = circle.ann.send(Server.blocks.add(heart(1311)))
    expect becomes_true(2s, () => tab.count(css("[aria-label='Edit Green']")) == 0)
    tab.click("Save")
    expect tab.has_text(css("dialog"), "Ask a coordinator") and tab.value("Name") == "Lime"
    expect circle.bo.send(Server.fabrics.list())[2].cloth == solid("Green")

    circle.ann.send(Server.blocks.remove(id, Seen.of(heart(1311))))
    tab.click("Save")
    expect tab.is_visible("Edit Lime")
  })
}
