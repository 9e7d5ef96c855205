// A correction that meets a change from another device, a lost reply or a crash.
import tasks
import test_tabs { BrowserTab, becomes_true, css }
import server/scenarios { TestClient, kill, start, wait }
import ../../share/cycle
import ../../share/details { Details }
import ../helpers/accounts { joined, signed_in }
import ../helpers/book { correction, details_of, edit_of, take_out, teachers, write_down }
import ../helpers/form { correction_box, offers, teacher_field, ticked_form }
import ../helpers/misspelt { MisspeltBook, all_corrected, as_written, misspelt_book }
import ../main { play }
import ../patterns

with scenarios, test_tabs

// Makes one change on a pattern's form, on her phone.
fn on_her_phone(member: TestClient, id: Str, field: Str, text: Str) {
  phone = member.open_tab("/patterns/{id}/edit", browser: "phone")
  phone.type(field, text)
  phone.press("escape")
  phone.click("Save")
  expect phone.address() == "/patterns/{id}"
}

// Has the laptop save after the change, which its screen has heard of, or before it, with a request
// that only gets through at its second try.
fn save_around(laptop: BrowserTab, has_heard: Bool, change: fn()) {
  if has_heard {
    change()
    wait(2s)
    laptop.click("Save")
  } else {
    laptop.set_network(:lost_request(1), only: "/_calls/patterns/correct_teacher")
    laptop.click("Save")
    change()
    expect becomes_true(30s, () => laptop.count(css("form[aria-busy]")) == 0)
    laptop.set_network(:ok)
  }
}

// For a change to the laptop's own pattern. If the server is the first to refuse her save, the form
// marks what has changed at her next press.
fn stop_around(laptop: BrowserTab, change: fn()) {
  has_heard = each(true, false)
  save_around(laptop, has_heard, change)
  if not has_heard {
    expect laptop.has_text(css(".form-error"), "this has changed since you saw it")
    laptop.click("Save")
  }

  expect laptop.has_text(css("form"), "while you were editing.")
}

test "a pattern that has another teacher by then is left out, and a new tempo stays" {
  play(() => {
    MisspeltBook { lola, a, b, c, .. } = misspelt_book()
    laptop = ticked_form(lola, a)
    save_around(laptop, each(true, false), () => {
      on_her_phone(lola, c, teacher_field, "Concha")
      on_her_phone(lola, b, "Beats a minute", "200")
    })

    expect laptop.is_visible("The teacher is now “La Tati” on 2 patterns")
    expect teachers(lola) == [Text("La Tati"), "La Tati", "Concha"] + as_written[3..]
    expect lola.send(Server.patterns.own(b)).tempo == 200
  })
}

test "a pattern that has gained the old spelling by then is corrected too" {
  play(() => {
    MisspeltBook { lola, a, d, .. } = misspelt_book()
    laptop = ticked_form(lola, a)
    save_around(laptop, each(true, false), () => on_her_phone(lola, d, teacher_field, "La Tatti"))
    expect laptop.is_visible("The teacher is now “La Tati” on 4 patterns")
    expect teachers(lola) == List.filled(4, Text("La Tati")) + as_written[4..]
  })
}

test "the offer follows what she removes, and goes with the last of the others" {
  play(() => {
    MisspeltBook { lola, a, b, c, .. } = misspelt_book()
    laptop = ticked_form(lola, a)
    take_out(lola, b)
    wait(2s)
    expect laptop.is_checked("Also correct 1 other pattern that credits “La Tatti”")

    has_heard = each(true, false)
    save_around(laptop, has_heard, () => take_out(lola, c))
    expect laptop.texts(css("[data-kind]")).size == if has_heard { 0 } else { 1 }
    if not has_heard {
      expect laptop.is_visible("The teacher is now “La Tati” on 1 pattern")
    }

    expect teachers(lola) == [Text("La Tati")] + as_written[3..]
  })
}

test "a change to this pattern on her phone stops the correction, and is then kept" {
  play(() => {
    MisspeltBook { lola, a, .. } = misspelt_book()
    laptop = ticked_form(lola, a)
    stop_around(laptop, () => on_her_phone(lola, a, "Beats a minute", "200"))
    expect teachers(lola) == as_written and laptop.value("Beats a minute") == "200"

    laptop.click("Save")
    expect teachers(lola) == all_corrected and lola.send(Server.patterns.own(a)).tempo == 200
  })
}

test "a tick for one spelling doesn't pass to another that she saves on her phone" {
  play(() => {
    MisspeltBook { lola, a, .. } = misspelt_book()
    laptop = ticked_form(lola, a)
    stop_around(laptop, () => on_her_phone(lola, a, teacher_field, "La Tatti de Madrid"))
    laptop.click("Keep mine")
    expect offers(laptop) == ["Also correct 1 other pattern that credits “La Tatti de Madrid”"]
    expect not laptop.is_checked(css(correction_box))

    laptop.click("Save")
    expect teachers(lola) == [Text("La Tati")] + as_written[1..]
  })
}

test "a form that's open on one of the others doesn't put the slip back" {
  play(() => {
    MisspeltBook { lola, a, b, .. } = misspelt_book()
    phone = lola.open_tab("/patterns/{b}/edit", browser: "phone")
    phone.type("Beats a minute", "200")
    ticked_form(lola, a).click("Save")
    for _ in 0..2 { phone.click("Save") }
    expect teachers(lola) == all_corrected and lola.send(Server.patterns.own(b)).tempo == 200
  })
}

test "her new spelling comes back after a reload, Back or a link, with the box unticked" {
  play(() => {
    MisspeltBook { lola, a, .. } = misspelt_book()
    tab = ticked_form(lola, a)
    match each(0..3) {
      0 => tab.reload()
      1 => {
        tab.click("Together")
        tab.back()
      }
      else => for link in ["Book", "A", "Change"] { tab.click(link) }
    }

    expect tab.value(teacher_field) == "La Tati" and not tab.is_checked(css(correction_box))
    tab.click(css(correction_box))
    tab.click("Save")
    expect teachers(lola) == all_corrected
  })
}

test "the message has the right count, whatever the network does" {
  play(() => {
    MisspeltBook { lola, a, .. } = misspelt_book()
    tab = ticked_form(lola, a)
    tab.set_network(each(:lost_request(1), :lost_reply(1), :repeat(5s)))
    tab.click("Save")
    expect becomes_true(45s, () => tab.is_visible("The teacher is now “La Tati” on 3 patterns"))
    wait(45s)
    expect teachers(lola) == all_corrected and tab.address() == "/patterns/{a}"
  })
}

test "if the reply is lost and she reloads, the form has what was saved, and offers nothing" {
  play(() => {
    MisspeltBook { lola, a, .. } = misspelt_book()
    tab = ticked_form(lola, a)
    tab.set_network(:lost_reply(1_000), only: "/_calls/patterns/correct_teacher")
    tab.click("Save")
    tab.reload()
    tab.set_network(:ok)
    expect tab.is_visible("This page is finding out whether this was saved.")
    wait(30s)
    expect not tab.screen().contains("finding out") and teachers(lola) == all_corrected
    expect tab.value(teacher_field) == "La Tati" and offers(tab).is_empty()
    tab.click("Save")
    expect teachers(lola) == all_corrected and tab.address() == "/patterns/{a}"
  })
}

test "a correction is saved whole or not at all, even if the server crashes or its disk fails" {
  play(() => {
    MisspeltBook { lola, a, .. } = misspelt_book()
    was = lola.send(Server.patterns.own(a))
    correcting = correction(a, was, "La Tati")
    same_call = lola.with_header("idempotency-key", "correction")
    _ = simulate(() => same_call.post_call(correcting))
    kill()
    start([])
    expect teachers(lola) == as_written or teachers(lola) == all_corrected
    expect same_call.send(correcting) == 3 and teachers(lola) == all_corrected
  })
}

test "of two corrections at once only one is saved, and a new tempo beside them isn't lost" {
  play(() => {
    (lola, was) = (signed_in("admin"), details_of("A", "Xo", "La Tatti"))
    [a, b, c] = List.filled_by(3, _ => lola.send(Server.patterns.add(was))) else never
    simulate(only: [], () => {
      replies = tasks.map_index(3, i => match i {
        0 => lola.post_call(correction(a, was, "La Tati"))
        1 => lola.post_call(correction(b, was, "Concha"))
        else =>
          lola.post_call(Server.patterns.update(c, edit_of(was, Details { ..was, tempo: 200 })))
      })

      [is_tati, is_concha, is_faster] = replies.map(reply => reply.status() == 200) else never
      expect is_tati != is_concha
      winner: Text = if is_tati { "La Tati" } else { "Concha" }
      expect teachers(lola) == List.filled(3, winner)
      expect lola.send(Server.patterns.own(c)).tempo == if is_faster { 200 } else { was.tempo }
    })
  })
}

test "whichever device's claps she chooses, her tick still corrects both patterns" {
  play(() => {
    lola = joined("lola")
    id = write_down(lola, "Soleá", "ooXooXoXoXoX", teacher: "Tomas")
    _ = write_down(lola, "Tangos", ".oXo", teacher: "Tomas")
    laptop = ticked_form(lola, id, "Tomás")
    laptop.click("Start one beat earlier")
    phone = lola.open_tab("/patterns/{id}/edit", browser: "phone")
    stop_around(laptop, () => {
      for button in ["Beat 1, soft", "Save"] { phone.click(button) }
    })

    (choice, marks, first_number) =
      each(("Use theirs", "XoXooXoXoXoX", 1), ("Keep mine", "XooXooXoXoXo", 12))
    for button in [choice, "Save"] { laptop.click(button) }
    saved = lola.send(Server.patterns.own(id))
    expect (saved.beats, saved.first_number) == (cycle.of(marks), first_number)
    expect laptop.is_visible("The teacher is now “Tomás” on 2 patterns")
    expect teachers(lola) == ["Tomás", "Tomás"]
  })
}
