// Scenes run the real main on a simulated network, disk and clock. helpers.tests has their steps.
import server/scenarios { OutgoingCall, checkpoint, move_clock, wait }
import ./helpers { joined }  // so that stet eval has it

// Starts the server with an admin and a mail relay, and runs a scene.
pub fn play(scene: fn()) { play_on([], scene) }

// The same, on the files that an earlier release saved in a scene. The scene is given the mail that
// was sent in the server's first minute.
pub fn play_on_old_data(saved: [(Str, [u8])], scene: fn([OutgoingCall])) {
  paths = saved.map(((name, _)) => Text("data/{name}"))
  play_on(List.filled_by(saved.size, i => (paths[i][..], saved[i].1)), () => {
    since = checkpoint()
    wait(1m)
    first_mail = since.outgoing_calls("MAIL")

    // Every scene draws the same idempotency keys, so those of the old one have to expire.
    move_clock(48h)
    wait(1m)
    scene(first_mail)
  })
}

fn play_on(files: [(Str, [u8])], scene: fn()) {
  settings: [Str] = [
    "ADMIN_EMAIL=admin@example.com",
    "ADMIN_PASSWORD=a-password",
    "SMTP={scenarios.mail_relay_address("smtp")}",
    "MAIL_FROM=app@example.com",
    "SITE_URL=https://app.example",
  ]

  scenarios.run(main, settings: settings, files: files, scene)
}
