// Starts the real server for the tests in scenes/, on a simulated network, disk and clock. The
// clock starts at 18:00 in Korea on 2027-03-01.
import server/scenarios { start, write_file }

// Its data is empty, and its admin is the boss.
pub fn with_server(scene: fn()) {
  scenarios.run(main, settings: ["ADMIN_NAME=boss", "ADMIN_PASSWORD=boss password"], scene)
}

// A scene can't check a password that was hashed outside it, so this adds an admin, Ada.
pub fn with_saved_data(files: [(Str, [u8])], scene: fn()) {
  variables = ["DATA=data", "ADMIN_NAME=ada", "ADMIN_PASSWORD=ada password"]
  scenarios.run(main, autostart: false, settings: variables, () => {
    for (name, bytes) in files { write_file("data/{name}", bytes) }
    start([])
    scene()
  })
}
