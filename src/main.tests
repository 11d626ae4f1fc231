// Scenes run the real main on a simulated network, disk and clock.
import server/scenarios
import ./helpers { joined }  // so that stet eval has the helpers

// Starts the server and runs a scene.
pub fn play(scene: fn()) { play_in_zone("UTC0", scene) }

pub fn play_in_zone(zone: Str, scene: fn()) {
  scenarios.run(main, settings: settings_for(zone), scene)
}

// The same, on whatever `save_data` has put in the data folder.
pub fn play_on(save_data: fn(), scene: fn()) {
  scenarios.run(main, autostart: false, settings: settings_for("UTC0"), () => {
    scenarios.main_host().run_function(save_data)
    scenarios.start([])
    scene()
  })
}

fn settings_for(zone: Str) -> List<Text> {
  [
    "TZ={zone}",
    "ADMIN_EMAIL=admin@example.com",
    "ADMIN_PASSWORD=a-password",
    "SMTP={scenarios.mail_relay_address("smtp")}",
    "MAIL_FROM=app@example.com",
    "SITE_URL=https://app.example",
  ]
}

test "the server starts with no settings and no data" with scenarios {
  scenarios.run(main, () => { expect scenarios.anonymous().get("/healthz").status() == 200 })
}
