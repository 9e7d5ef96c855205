// Opening a data folder that an older build saved.
import server/scenarios { anonymous, checkpoint, move_clock, start }
import ../main
import ../reset
import ./accounts { accepts, mailed_code }

// Starts this build on a folder that an older one saved, within a day of when it was saved.
pub fn play_saved_book(files: [(Str, [u8])], scene: fn()) {
  scenarios.run(main.main, autostart: false, () => {
    for (name, bytes) in files { scenarios.write_file("data/{name}", bytes) }
    move_clock(scenarios.day * -51)
    start([
      "DATA_THERE=1",
      "SMTP={scenarios.mail_relay_address("smtp")}",
      "MAIL_FROM=app@example.com",
      "SITE_URL=https://app.example",
    ])

    // A scene can't check a real password's hash, so each of them sets hers again.
    for name in ["admin", "lola", "pilar"] {
      since = checkpoint()
      anonymous().send(Server.reset.send_link("{name}@example.com"))
      expect accepts(mailed_code(name, since))
    }

    scene()
  })
}
