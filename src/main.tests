// Scenes run the real main on a simulated network, disk and clock.
import server/scenarios
import ./helpers { joined, member, organizer }  // for `stet eval src/main.stet`

// Starts the server and runs a scene. `stet eval` starts its lines with this too, but only while it
// takes nothing except the scene.
pub fn play(scene: fn()) { play_on_disk([], scene) }

// `files` has the path and the bytes of each file that the server's disk starts with.
pub fn play_on_disk(files: [(Str, [u8])], scene: fn()) {
  settings: [Str] = [
    "ADMIN_EMAIL=admin@example.com",
    "ADMIN_PASSWORD=a-password",
    "SMTP={scenarios.mail_relay_address("smtp")}",
    "MAIL_FROM=app@example.com",
    "SITE_URL=https://app.example",
  ]

  scenarios.run(main, settings: settings, files: files, scene)
}
