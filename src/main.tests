// Scenes run the real main on a simulated network, disk and clock.
import test_tabs { css }
import server/members
import server/rules
import server/scenarios
import ./account { coordinator, joined, joined_as }  // so that stet eval has it
import ./people { id_of, invited }
import ./roles { Role }
import ./planning { start_quilt }       // so that stet eval has it
import ./sample { sample_circle }       // so that stet eval has it
import ./trading { start_trading }      // so that stet eval has it
import ./twice_listed { start_circle }  // so that stet eval has it

fn usual_settings() -> List<Text> {
  [
    "ADMIN_EMAIL=cora@example.com",
    "ADMIN_PASSWORD=a-password",
    "SMTP={scenarios.mail_relay_address("smtp")}",
    "MAIL_FROM=app@example.com",
    "SITE_URL=https://app.example",
  ]
}

// Starts the server, with Cora as its coordinator, and runs a scene.
pub fn play(scene: fn()) {
  scenarios.run(main, settings: usual_settings().map(it => it[..]), scene)
}

// The same, with two members: "ann", and bo@example.com, whom an older release let in as `name`.
pub fn play_with_namesake(name: Str, scene: fn()) {
  scenarios.run(main_after_older_release, settings: usual_settings().map(it => it[..]), () => {
    _ = (invited("ann"), joined_as(name, "bo"))
    scenarios.start(["LET_IN={id_of(coordinator(), "bo")}"])
    scene()
  })
}

fn main_after_older_release() -> u8 {
  if Env.get("LET_IN") is some(id) {
    let_in_by_any_name(id) catch e { panic("{e}") }
  }

  main()
}

fn let_in_by_any_name(id: Str) {
  with saved_state.Store = database.open(state.store_options) {
    database.change(rules.no_caller(), (_, tx) => {
      members.set_role(edit tx, id, Role.member.rank(), members.allowed_by_app(), database)
    })

    database.close()
  }
}

test "nobody becomes the coordinator of a new server by joining first" with scenarios, test_tabs {
  settings: [Str] = [
    "SMTP={scenarios.mail_relay_address("smtp")}",
    "MAIL_FROM=app@example.com",
    "SITE_URL=https://app.example",
  ]

  scenarios.run(main, settings: settings, () => {
    expect joined("ann").open_tab("/").has_text(css("main"), "no coordinator to let you in")
  })
}
