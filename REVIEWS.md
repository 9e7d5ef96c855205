# Reviews

## 2027-01-09, at 04a0204
Two bugs, both on the pattern form. I found no way to lose a pattern, change another's, or save part of a correction.

### Bugs, worst first
**1. Moving the start on one device, while a clap is changed on another, saves every clap under the wrong number.**
- Input: Lola has the soleá `ooXooXoXoXoX`, counted from 1. On her laptop's form she presses "Start one beat earlier", and doesn't save yet. On her phone she accents beat 1, and saves. On the laptop she presses Save, "Use theirs", and Save.
- Right answer: the phone's pattern, with accents on 1, 3, 6, 8, 10 and 12. She chose that version and never renumbered anything, and NOTES.md says that "Move the start" keeps each clap's number.
- What it did: it saved the phone's beats with the laptop's first number, 12. The accents are on 12, 2, 5, 7, 9 and 11, a count that neither device had. The pad is redrawn that way, but no message mentions the numbers.
- The same count is saved if the laptop saves first, and she presses "Keep mine" on the phone. There the first number is marked as changed, as NOTES.md says. That line of NOTES.md makes the first number a field of its own, so it may need to change too.

**2. The offer to correct a teacher is hidden when the slip is an accent.**
- Input: Lola has three patterns that credit "Tomas". On one's form she types "Tomás", and then presses Enter or Save.
- Right answer: before she saves, she can see "Also correct 2 other patterns that credit “Tomas”" under the teacher, as the ticket says.
- What it did: the field suggests the slip, "Tomas", and that suggestion covers the whole offer. One pattern is saved and two keep the slip, without her having seen the box. A click on that spot puts "Tomas" back. Any name that brings up a suggestion hides the box, as "Manuela" does if it's already in the book. It shows only if she first closes the list, picks from it or moves to another field.

### For the owner to decide
- **Two families with one name get the same button.** With two patterns called "Soleá" kept apart and a third waiting, the director has two buttons that both read "Link with “Soleá”". Only their order tells them apart.
- **A correction leaves other members' patterns alone,** which is the open question in NOTES.md. After Lola corrects "La Tatti", her form still suggests it if Rocío has copied it.
- **A first number can be left beyond the end.** Set "Count from" to 6 on one device, and shorten the pattern to 4 beats on another. The second to save has a pad that reads 1 to 4, a blank "Count from", and "Choose one of the options." On one device it would reset to 1. Nothing is lost.
- **A stranger can end an invitation's link,** by giving that address to "Forgot your password?". The invitee is mailed a new link that works, but her first is refused.
- **One member can block the rest, and nobody can remove her patterns.** As README.md says, the director's decisions on a cycle were refused as too large at about 320 copies, or 290 with long notes. At 30,000 patterns with the longest notes, the server refused to list the book.
- **Some names that don't show are accepted,** such as a teacher of only U+2800, the blank Braille cell. One correction puts that on all of her patterns that had the old spelling.
- **An invitation from before senders were recorded works whoever sent it,** for the rest of its week, as README.md says. That matters only just after an upgrade.

### What I tried
- In Chromium, against a separate model: 150 pairs laid together, with random lengths, ands, first numbers, starts and halves, and the matches of 60 patterns. All agreed.
- Corrections with odd names, a restored draft, a second device, no network, lost requests and replies, an ended session, and leaving during the save. I also killed the built server eight times while it corrected 400 patterns, and each was saved whole or not at all.
- Unsaved drafts through reloads, a closed tab, another member's sign-in and the pattern's removal.
- Double clicks on a decision, odd addresses, the longest names on a phone, and 600 random steps.
- A director inviting over an admin's invitation or a member's address, and disabled and expired invitations.
- Values beyond each limit, sent straight to the server. A second server on the same data, and a journal cut short, both refuse to start.
- I didn't listen to the sound, or use a real mail relay.
