# Reviews
The four bugs below have been fixed. So have two of the gaps: a first number beyond the end, and "Disable" not asking first. The owner has settled that a correction reaches only her own patterns, and the other gaps stay.

## 2027-01-09, at 04a0204
Two bugs, both on the pattern form. I found no way to lose a pattern, change another's, or save part of a correction.

### Bugs, worst first
**1. Moving the start on one device, while a clap is changed on another, saves every clap under the wrong number.**
- Input: Lola has the soleá `ooXooXoXoXoX`, counted from 1. On her laptop's form she presses "Start one beat earlier", and doesn't save yet. On her phone she accents beat 1, and saves. On the laptop she presses Save, "Use theirs", and Save.
- Right answer: the phone's pattern, with accents on 1, 3, 6, 8, 10 and 12. She chose that version and never renumbered anything, and NOTES.md says that "Move the start" keeps each clap's number.
- What it did: it saved the phone's beats with the laptop's first number, 12. The accents are on 12, 2, 5, 7, 9 and 11, a count that neither device had. The pad is redrawn that way, but no message mentions the numbers.
- The same count is saved if the laptop saves first, and she presses "Keep mine" on the phone. There the first number is marked as changed, as NOTES.md says. That line of NOTES.md makes the first number a field of its own, so it may need to change too.

**2. The offer to correct a teacher is hidden when the slip is an accent.**
- Input: Lola has three patterns that credit "Tomas". On one's form she types "Tomás", and then presses Enter or Save.
- Right answer: before she saves, she can see "Also correct 2 other patterns that credit “Tomas”" under the teacher, as the ticket says.
- What it did: the field suggests the slip, "Tomas", and that suggestion covers the whole offer. One pattern is saved and two keep the slip, without her having seen the box. A click on that spot puts "Tomas" back. Any name that brings up a suggestion hides the box, as "Manuela" does if it's already in the book. It shows only if she first closes the list, picks from it or moves to another field.

### For the owner to decide
- **Two families with one name get the same button.** With two patterns called "Soleá" kept apart and a third waiting, the director has two buttons that both read "Link with “Soleá”". Only their order tells them apart.
- **A correction leaves other members' patterns alone,** which is the open question in NOTES.md. After Lola corrects "La Tatti", her form still suggests it if Rocío has copied it.
- **A first number can be left beyond the end.** Set "Count from" to 6 on one device, and shorten the pattern to 4 beats on another. The second to save has a pad that reads 1 to 4, a blank "Count from", and "Choose one of the options." On one device it would reset to 1. Nothing is lost.
- **A stranger can end an invitation's link,** by giving that address to "Forgot your password?". The invitee is mailed a new link that works, but her first is refused.
- **One member can block the rest, and nobody can remove her patterns.** As README.md says, the director's decisions on a cycle were refused as too large at about 320 copies, or 290 with long notes. At 30,000 patterns with the longest notes, the server refused to list the book.
- **Some names that don't show are accepted,** such as a teacher of only U+2800, the blank Braille cell. One correction puts that on all of her patterns that had the old spelling.
- **An invitation from before senders were recorded works whoever sent it,** for the rest of its week, as README.md says. That matters only just after an upgrade.

### What I tried
- In Chromium, against a separate model: 150 pairs laid together, with random lengths, ands, first numbers, starts and halves, and the matches of 60 patterns. All agreed.
- Corrections with odd names, a restored draft, a second device, no network, lost requests and replies, an ended session, and leaving during the save. I also killed the built server eight times while it corrected 400 patterns, and each was saved whole or not at all.
- Unsaved drafts through reloads, a closed tab, another member's sign-in and the pattern's removal.
- Double clicks on a decision, odd addresses, the longest names on a phone, and 600 random steps.
- A director inviting over an admin's invitation or a member's address, and disabled and expired invitations.
- Values beyond each limit, sent straight to the server. A second server on the same data, and a journal cut short, both refuse to start.
- I didn't listen to the sound, or use a real mail relay.

## 2027-01-09, a second review, at 3fbc6ab
Two more bugs, both in what the screens do. The program hasn't changed, so the two above are still open. I found nothing wrong in the server.

### Bugs, worst first
**1. The director can decide on a match that she hasn't seen, if it arrives as she reaches for a button.**
- Input: Lola writes down "Guajira", `XooXooXoXoXX`, and then "Soleá", `ooXooXoXoXoX`. Rocío adds "Soleá de Rocío", `XooXooXoXoXo`. The director opens Matches, which has that one card, and starts to move the mouse to its "Keep apart". Rocío now saves "Guajira de Rocío", `XXooXooXoXoX`. A tenth of a second later, the pointer reaches the spot and the director clicks.
- Right answer: the soleás are kept apart, or the press is stopped. NOTES.md says "The director never decides on something that she hasn't seen."
- What it did: the guajiras' card had taken the soleás' place, with its buttons in the same spots. The guajiras were kept apart in her name, and the soleás still wait. The message "“Guajira de Rocío” is kept apart." is the only sign, and "Reconsider" undoes it. "Link with" does the same.
- The press was stopped if the pointer was already resting on the button, or if it was a tablet's tap within 0.6 seconds. A tap after 1.2 seconds went through.

**2. With high contrast turned on, an accent looks the same as a silence.**
- Input: turn on forced colors, as Windows' contrast themes do. I used Chromium's emulation of `forced-colors: active`. Open the book, a pattern's form, or two patterns laid together.
- Right answer: silent, soft and accented beats can be told apart, since they're what the book records.
- What it did: the rows of beats, the form's pad, the score and the legend draw only the soft claps. The seguiriya `X.X.X..X..X.` is twelve empty beats, and the soleá has nothing on its five accents. On the pad, a second tap seems to erase the clap that it has accented. The score doesn't mark shared accents either. The dials and the figures are right.

### For the owner to decide
- **An invitation can be dead while People says "invited".** Disabling an invitee and enabling her again ends her link, and sends no new one. If the relay refuses her address, only the server's log says so.
- **"Disable" doesn't ask first.** On a tablet, two taps half a second apart on an invitation's "Delete" disabled the director, whose row had moved up. That ends her open invitations for good. A quick double click is ignored.
- **The invitation's mail doesn't say what it's for.** It has the subject "You're invited" and a link, and names neither the book nor who invited her.
- **"Start from" can't be undone.** On a new pattern, pressing "Bulerías" replaces the claps that she has marked and her tempo, without asking. The buttons have the palos' names, so she could take one for choosing the palo.
- **Back loses her page of the book.** If she opens a pattern from page 2, Back shows page 1, scrolled down.
- **Listen can stumble on a slow device,** which README.md says isn't tested. With the processor slowed four times, 32 beats against 31 with ands, at 220 a minute, had gaps of 31 to 378 ms where each should be 136. Twelve beats stalled now and then. At full speed only that longest span slipped, once, at 400 a minute.
- **Two things linger on Together.** A tempo from the slider stays when she picks another first pattern, though NOTES.md says that they go at the first one's. And if she clicks a picker again straight after picking, her typing is added to the name, so "Soleá 12tan" finds nothing.

### What I tried
All of it was on the built server, with Chromium for the screens.
- 75 forms filled by random steps, with reloads, links and Back between them. Each came back and was saved as she'd left it, unless it had no clap. Also drafts that met another device's beats, and typing during a slow save or before the script had come.
- Accents typed with a dead key, odd tempos, markup in the notes, another time zone, and widths from 320 to 1,024 pixels. A pattern's page scrolls sideways a little at 360 and below.
- When each clap is booked on the real audio clock, for one pattern and for two. I didn't listen to it.
- Mail through a small relay of my own: refused and odd addresses, an outage with a restart, and invitations that were deleted or sent again meanwhile.
- Tabs left open through being disabled, demoted, signed out, replaced by another member, and a restart. None showed what it shouldn't.
- Two admins demoting or disabling each other at once, and starts with ADMIN_EMAIL set to a disabled admin, a member or an invitee.
- Decisions on a slow network, and searching 1,500 patterns with the longest notes, which took up to 0.4 seconds a key.
- `stet release` passes. I couldn't try `--verify`, `stet deploy docker` or a backup, since this copy of Stet lacks their tools.
