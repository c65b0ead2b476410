// Scenes run the real main on a simulated network, disk and clock.
import test_tabs { css }
import server/scenarios
import ./account { coordinator, joined }  // so that stet eval has it
import ./planning { start_quilt }         // so that stet eval has it
import ./sample { sample_circle }         // so that stet eval has it

// Starts the server, with Cora as its coordinator, and runs a scene.
pub fn play(scene: fn()) {
  settings: [Str] = [
    "ADMIN_EMAIL=cora@example.com",
    "ADMIN_PASSWORD=a-password",
    "SMTP={scenarios.mail_relay_address("smtp")}",
    "MAIL_FROM=app@example.com",
    "SITE_URL=https://app.example",
  ]

  scenarios.run(main, settings: settings, scene)
}

test "nobody becomes the coordinator of a new server by joining first" with scenarios, test_tabs {
  settings: [Str] = [
    "SMTP={scenarios.mail_relay_address("smtp")}",
    "MAIL_FROM=app@example.com",
    "SITE_URL=https://app.example",
  ]

  scenarios.run(main, settings: settings, () => {
    expect joined("ann").open_tab("/").has_text(css("main"), "no coordinator to let you in")
  })
}
