# Notes

## Open questions
None.

## Rules that always hold
Getting in:
- Nobody new gets into the book without an invitation, apart from an admin named in the server's settings. A request to join without one is refused, and no code is mailed.
- An invitation can be accepted only while its sender, who is whoever last sent it or set its role, could still send it. Once she's disabled, or given a role that couldn't, it ends for good, as a deleted one does: its link is refused, it leaves People, and the address can be invited again. That changes no pattern or decision, nor the account or name of anyone who has joined. The one exception is an invitation from before the book recorded senders, which README.md covers under upgrading.
- Nobody is disabled, given another role or uninvited on People without a confirmation that gives her name, her address and what will happen. That goes for inviting an address again with another role too. Before a director or an admin is disabled or demoted, it also warns that this can end her invitations. Canceling changes nothing, and nor does a yes if her row has changed since it was asked. "Enable" doesn't ask.

Who may do what:
- A visitor can only accept an invitation, sign in or reset a password. She sees nothing of the book, so the brief's "anyone" is anyone who has signed in, whatever her role.
- A member can read the whole book, add patterns, change or remove her own, and lay any two together.
- The musical director can also link matching patterns, keep them apart, take a decision back, and invite or disable members.
- An admin can do all that the director can, and gives out the roles.
- Only the director and admins see email addresses.

Patterns:
- Every beat is silent, soft or accented, and so is its "and", halfway to the next. Every pattern credits a teacher.
- No clap is lost, added, or moved between a beat and an and, whether a pattern is saved, restarted on another beat or sounded.
- A saved pattern's beats, ands and first number are, together, what one of her devices had, and never a mixture of two. If both devices changed any of them and they differ, she's asked, and "Keep mine" or "Use theirs" takes all three from that device. Each of her other fields is kept or replaced by itself.
- A pattern is always in the name of the member who wrote it down, and only she can change or remove it. Not even the director or an admin can, and nobody can hide it. So the patterns of someone who has left stay in the book, under her name.
- A member's current name is her credit, and once she has joined only she can change it. The director or an admin only chooses the name on an invitation. Two members may have the same name, and that gives neither any right to the other's patterns.

Correcting a teacher's name:
- A correction is saved whole or not at all, with the rest of the form.
- It reaches only her own patterns, whatever her role, and only those whose teacher is this pattern's saved one, character for character, as the book stands when she saves.
- On the other patterns only the teacher changes. Their claps, numbers, other words, dates and decisions stay.

Matches:
- Two patterns match only when they have the same length, and shifting the start by whole beats makes every beat and every and agree. So a soft clap doesn't agree with an accent, and a pattern doesn't match itself written out twice.
- Renumbering a pattern never changes what it matches, or anyone else's count. The director's decision about it stays through new numbers, new words or a new start. If the cycle itself changes, even by one and, that decision lapses, and those about the others stay.
- Only the director links patterns or keeps them apart. The app never links a match by itself, so a new one waits for her even if she has decided on the rest of its cycle.
- Only patterns that match are ever linked.
- No two patterns are both linked and kept apart. Variants form a family, so a pattern that's linked with one of them is linked with all, and is kept apart from the cycle's other families.
- A decision changes nobody's pattern, so each contributor keeps her own count and credit.
- The director never decides on something that she hasn't seen. Nobody can know what she has read, so after someone else adds, removes or alters a card while she has Matches open, her next decision there is stopped once, on whichever card. She's told to look again, and her typed reasons stay. Her own decisions don't stop her, and nor does a change that leaves Matches as it was. README.md gives the limits of this.

Laying two together:
- A shared accent is a beat or an and that both patterns accent. A beat is unfilled if both are silent on it, whatever is on its and, and the same goes for an and.
- Only "Half a beat later" moves claps between beats and ands, and it moves all of the second pattern's.
- Laying patterns together changes neither.

Listening:
- Each clap sounds once, on its beat or halfway to the next, at the tempo shown.
- An accent is louder than a soft clap, and a silent beat or and makes no sound.
- Laid together, both patterns sound, as the score shows them.

## Other rules that you'd notice
Names and people:
- The sign-in screen tells a newcomer to ask the musical director for an invitation, and People says that disabling or demoting someone can end her invitations.
- The name of a teacher, a pattern or a member, and the name on an invitation, is refused if it has nothing but white space and Unicode's default ignorable characters. Any other is saved as it was typed. An older name like that stays, but a change to its pattern has to replace it, and a correction that would reach that pattern is refused, and says why, until she has.

Writing a pattern down:
- A pattern has a palo, a tempo of 40 to 400 beats a minute, and notes of up to 1,000 characters if she wants them.
- Its one required clap may be on an and. Its length and tempo count whole beats, and an and is moved or removed with its beat.
- A blank or traditional pattern starts on 1, with silent ands.
- "Move the start" keeps each clap's number. Shortening a pattern below its first number resets that to 1.
- A pattern that she hasn't saved yet, or a change to one, stays on that device until she saves or cancels it. It's there when she comes back to its form, even after signing out, and isn't shown to another member.
- While the teacher on a saved pattern's form differs from the saved one, and other patterns of hers credit that, a box under it offers to correct those too. The suggestions never cover it. It's unticked whenever it appears, even when an unsaved change comes back, and again if this pattern is given another teacher on another device. The message afterward counts the patterns that were corrected, with this one.

Reading the book:
- The numbers run on from the contributor's first and wrap, as in 12, 1, 2 … 11, on every screen. The dial has the highest on top, and marks her first beat.
- The and after 3 is written "3&". A pattern's ands are drawn, as diamonds, if any is clapped. The form also shows them when she asks.
- With forced colors, light or dark, silent, soft and accented claps each look different wherever they're drawn. The score then gives a shared accent a solid outline, and a broken one to what nobody fills.
- The book shows 30 cards at a time, and so does each part of the Matches screen.
- A search of the book that finds one variant shows its whole family.
- The director may give a reason, which every member can read. It's shown for as long as one of the patterns that it was about stays where it was, and doesn't come back if that one is decided on again. Reconsidering a pattern erases its reason, and has it wait again.

Laying two together:
- They go beat for beat, at the first one's tempo until the slider is moved. If their lengths differ, the figures are for the whole span until they come round together.
- The score, the lists and Listen begin at the first pattern's first beat. Places are numbered from the first 1 in its count, through the whole span, and wrap. So a 12 counted from 12, in a span of 24, reads 24, 1, 2 … 23.
- The second's first beat comes in on a place from 1 to its own length. It opens on its own first number, so the two 1s fall together.
- "Half a beat later" brings it in on that place's and. The arrows and "Try another start" keep the half, and "Line them up" or picking a pattern turns it off.
- The address remembers the half, and how long after the first pattern's first beat the second comes in. So renumbering a pattern moves no clap in a link that has a start in it. One that has none puts the two 1s together.
- "Ands that nobody fills" appears only when some clap, as laid, falls on an and. "Try another start" gives the same figures.
- There's a dial for a span of up to 36 beats. On a phone the figures are above it.
