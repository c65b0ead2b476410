// Scenes run the real main on a simulated network, disk and clock.
import calls { Edit }
import test_tabs { css }
import server/members
import server/rules
import server/scenarios
import server/store
import ./account { coordinator, joined, joined_as }                 // so that stet eval has it
import ./circle { start_empty, start_trading, start_twice_listed }  // so that stet eval has it
import ./fabrics { solid }
import ./people { id_of, invited }
import ./roles { Role }
import ./planning { start_quilt }  // so that stet eval has it
import ./sample { sample_circle }  // so that stet eval has it

fn usual_settings() -> List<Text> {
  [
    "ADMIN_EMAIL=cora@example.com",
    "ADMIN_PASSWORD=a-password",
    "SMTP={scenarios.mail_relay_address("smtp")}",
    "MAIL_FROM=app@example.com",
    "SITE_URL=https://app.example",
  ]
}

// Starts the server, with Cora as its coordinator, and runs a scene.
pub fn play(scene: fn()) {
  scenarios.run(main, settings: usual_settings().map(it => it[..]), scene)
}

// The same, with two members: ann@example.com, who is called `first`, and bo@example.com, whom an
// older release let in as `name`.
pub fn play_with_namesake(name: Str, first: Str = "ann", scene: fn()) {
  scenarios.run(main_after_older_release, settings: usual_settings().map(it => it[..]), () => {
    _ = invited("ann").0.send(Server.account.rename(Edit.of("ann", first)))
    _ = joined_as(name, "bo")
    scenarios.start(["LET_IN={id_of(coordinator(), "bo")}"])
    scene()
  })
}

// The same, with fabrics of these names that an older release saved.
pub fn play_with_older_fabrics(names: [Str], scene: fn()) {
  settings = usual_settings() + ["FABRICS={names.join(",")}"]
  scenarios.run(main_after_older_release, settings: settings.map(it => it[..]), scene)
}

fn main_after_older_release() -> u8 {
  if Env.get("FABRICS") is some(names) {
    add_by_any_names(names) catch e { panic("{e}") }
  }

  if Env.get("LET_IN") is some(id) {
    let_in_by_any_name(id) catch e { panic("{e}") }
  }

  main()
}

// State's fabrics, with none of its rules.
type OlderState { fabrics: store.Table<Int, state.Fabric> = store.Table(), last_fabric_id: Int = 0 }

OlderState is store.Tables

OlderState is saved_state.Stored {
  fn rules(_before: OlderState, _after: OlderState, edit _tx: saved_state.Tx) {}
}

fn add_by_any_names(names: Str) {
  older = saved_state.Database<OlderState>.new()
  with saved_state.Store = older.open() {
    older.change(rules.no_caller(), (db, _) => {
      for name in names.split(',') {
        db.last_fabric_id += 1
        db.fabrics.insert(db.last_fabric_id, state.Fabric { added_by: "", cloth: solid(name) })
      }
    })

    older.close()
  }
}

fn let_in_by_any_name(id: Str) {
  with saved_state.Store = database.open(state.store_options) {
    database.change(rules.no_caller(), (_, tx) => {
      members.set_role(edit tx, id, Role.member.rank(), members.allowed_by_app(), database)
    })

    database.close()
  }
}

test "nobody becomes the coordinator of a new server by joining first" with scenarios, test_tabs {
  settings: [Str] = [
    "SMTP={scenarios.mail_relay_address("smtp")}",
    "MAIL_FROM=app@example.com",
    "SITE_URL=https://app.example",
  ]

  scenarios.run(main, settings: settings, () => {
    expect joined("ann").open_tab("/").has_text(css("main"), "no coordinator to let you in")
  })
}
