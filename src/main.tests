// Scenes run the real main on a simulated network, disk and clock.
import server/scenarios
import ./account { joined }  // so that stet eval has it

// Starts the server and runs a scene.
pub fn play(has_coordinator: Bool = true, scene: fn()) {
  var settings: List<Text> = [
    "SMTP={scenarios.mail_relay_address("smtp")}",
    "MAIL_FROM=app@example.com",
    "SITE_URL=https://app.example",
  ]

  if has_coordinator {
    settings += ["ADMIN_EMAIL=cora@example.com", "ADMIN_PASSWORD=a-password"]
  }

  scenarios.run(main, settings: settings.map(setting => setting[..]), scene)
}
