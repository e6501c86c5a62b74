// Scenes run the real main on a simulated network, disk and clock. friends.tests has helpers.
import server/scenarios
import ./account { joined }  // so that stet eval has it

// Starts the server and runs a scene. `stet eval` runs its lines in this too, but only so long as
// it takes nothing but the scene.
pub fn play(scene: fn()) { play_beside(scenarios.no_other_programs, scene) }

// Put any settings that the server needs here, as in "LIMIT=5".
pub fn play_beside(other_programs: concurrent fn(Str) -> u8, scene: fn()) {
  settings: [Str] = [
    "ADMIN_EMAIL=admin@example.com",
    "ADMIN_PASSWORD=a-password",
    "SMTP={scenarios.mail_relay_address("smtp")}",
    "MAIL_FROM=app@example.com",
    "SITE_URL=https://app.example",
  ]

  scenarios.run(main, settings: settings, other_programs: other_programs, scene)
}
