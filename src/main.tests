// Scenes run the real main on a simulated network, disk and clock.
import server/scenarios
import ./screens/mission { crowded, planned }  // so that stet eval has them

// Starts the server and runs a scene.
pub fn play(scene: fn()) { play_with_files([], scene) }

// The files that an earlier release left in its data folder.
pub data SavedStore { state_0: [u8], state_1: [u8], state_end: [u8] }

pub fn play_on(store: SavedStore, scene: fn()) {
  SavedStore { state_0, state_1, state_end } = store
  play_with_files(
    [("data/state.0", state_0), ("data/state.1", state_1), ("data/state.end", state_end)],
    scene,
  )
}

fn play_with_files(files: [(Str, [u8])], scene: fn()) {
  settings: [Str] = [
    "ADMIN_EMAIL=admin@example.com",
    "ADMIN_PASSWORD=a-password",
    "SMTP={scenarios.mail_relay_address("smtp")}",
    "MAIL_FROM=app@example.com",
    "SITE_URL=https://app.example",
  ]

  scenarios.run(main, settings: settings, files: files, scene)
}
