// Scenes run the real main on a simulated network, disk and clock.
import time
import server/scenarios
import ./account { joined }  // so that stet eval has it

// Sets the server's clock to a time in London's summer of 2026, such as "06-05 23:00".
pub fn set_clock(day_and_time: Str) {
  wanted = time.parse("2026-{day_and_time.replace(" ", "T")}:00+01:00") else panic("not a time")
  scenarios.move_clock(wanted - Clock.now())
}

// Starts the server and runs a scene. Cora is the coordinator.
pub fn play(scene: fn()) {
  settings: [Str] = [
    "ADMIN_EMAIL=cora@example.com",
    "ADMIN_PASSWORD=a-password",
    "SMTP={scenarios.mail_relay_address("smtp")}",
    "MAIL_FROM=app@example.com",
    "SITE_URL=https://app.example",
  ]

  scenarios.run(main, settings: settings, scene)
}
