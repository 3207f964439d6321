// Scenes run the real main on a simulated network, disk and clock. Their helpers are in helpers/.
import server/scenarios
import ./helpers/accounts { joined }  // so that stet eval has it

// Starts the server with an empty club, and runs a scene. `stet eval` starts its lines with this,
// and would stop doing so if it took anything but the scene.
pub fn play(scene: fn()) { play_with_files([], scene) }

pub fn play_with_files(files: [(Str, [u8])], scene: fn()) {
  settings: [Str] = [
    "ADMIN_EMAIL=admin@example.com",
    "ADMIN_PASSWORD=a-password",
    "SMTP={scenarios.mail_relay_address("smtp")}",
    "MAIL_FROM=app@example.com",
    "SITE_URL=https://app.example",
    "TIME_ZONE=America/New_York",
  ]

  scenarios.run(main, settings: settings, files: files, scene)
}

test "the server doesn't start with a zone that it doesn't know" with scenarios {
  scenarios.run(main, autostart: false, settings: ["TIME_ZONE=New York"], () => {
    stopped = scenarios.run_command("")
    expect stopped.exit_code != 0 and stopped.stderr.contains("TIME_ZONE")
  })
}
