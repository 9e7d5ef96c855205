# Notes

## Open questions
None.

## Rules that always hold
Getting in:
- Nobody new gets into the book without an invitation, apart from an admin named in the server's settings.
- An invitation can be accepted only while its sender could still send it. The exception is one from before the book recorded senders, whose rule is below.
- Nobody is disabled, given another role or uninvited on People without a confirmation that names her.
- Ending an invitation changes no pattern or decision, nor the account or name of anyone who has joined.

Who may do what:
- A visitor can only accept an invitation, sign in or reset a password. She sees nothing of the book, so the brief's "anyone" is anyone who has signed in, whatever her role.
- A member can read the whole book, add patterns, change or remove her own, and lay any two together.
- The musical director can also link matching patterns, keep them apart, take a decision back, and invite or disable members.
- An admin can do all that the director can, and gives out the roles.
- Only the director and admins see email addresses.

Patterns:
- Every beat is silent, soft or accented, and so is its "and", halfway to the next. Every pattern credits a teacher.
- No clap is lost, added, or moved between a beat and an and, whether a pattern is saved, restarted on another beat or sounded.
- A saved pattern's claps and numbers are, together, what one of her devices had. They're never a mixture of two.
- A pattern is always in the name of the member who wrote it down.
- Only its contributor can change or remove a pattern. Not even the director or an admin can, and nobody can hide it. So the patterns of someone who has left stay in the book, under her name.
- A member's name is her credit, and once she has joined only she can change it. The director or an admin only chooses the name on an invitation.

Correcting a teacher's name:
- A correction is saved whole or not at all, with the rest of the form.
- It reaches only her own patterns, whatever her role, and only those whose teacher is this pattern's saved one, character for character.
- On the other patterns only the teacher changes. Their claps, numbers, other words, dates and decisions stay.

Matches:
- Two patterns match only when they have the same length, and shifting the start by whole beats makes every beat and every and agree. A soft clap doesn't agree with an accent.
- Renumbering a pattern never changes what it matches, or anyone else's count. So it keeps the director's decision.
- Only the director links patterns or keeps them apart. The app finds matches, and never links one by itself.
- Only patterns that match are ever linked.
- No two patterns are both linked and kept apart.
- A decision changes nobody's pattern, so each contributor keeps her own count and credit.
- The director never decides on something that she hasn't seen. Nobody can know what she has read, so after someone else adds, removes or alters a card while she has Matches open, her next decision there is stopped once, on whichever card. She's told to look again, and her typed reasons stay. Her own decisions don't stop her, and nor does a change that leaves Matches as it was. README.md gives the limits of this.

Laying two together:
- A shared accent is a beat or an and that both patterns accent. A beat is unfilled if both are silent on it, whatever is on its and, and the same goes for an and.
- Only "Half a beat later" moves claps between beats and ands, and it moves all of the second pattern's.
- Laying patterns together changes neither.

Listening:
- Each clap sounds once, on its beat or halfway to the next, at the tempo shown.
- An accent is louder than a soft clap, and a silent beat or and makes no sound.
- Laid together, both patterns sound, as the score shows them.

## Other rules that you'd notice
- A request to join without an invitation is refused, and no code is mailed. The sign-in screen says to ask the musical director for one. Those who joined by a code stay.
- An invitation's sender is whoever last sent it or set its role. It ends as soon as she's disabled, or is given a role that couldn't send it. So an admin who is made director keeps only her invitations for members.
- It ends as a deleted one does: its link is refused, it leaves the People screen, and the address can be invited again. Enabling or promoting the sender doesn't bring it back. The People screen says that disabling or demoting someone can end her invitations.
- On People, "Disable", "Delete" and a change of role ask first, with the person's name and address and what will happen. So does inviting an address again with another role. Disabling or demoting a director or an admin also warns that it can end her invitations, which it doesn't list. Canceling changes nothing, and nor does a yes if her row has changed since it was asked. "Enable" doesn't ask.
- An invitation from before the book recorded senders ends when any director or admin is next disabled or demoted. Someone who is only invited as one doesn't count, since she can't have sent it. Until then it works for the rest of its week, even if its sender had been disabled or demoted before the upgrade.
- Invited members are trusted, so each may add any number of patterns.
- The screens are in English.
- With forced colors, light or dark, silent, soft and accented claps each look different wherever they're drawn. The score then gives a shared accent a solid outline, and a broken one to what nobody fills.
- A pattern's contributor is shown by her current name, which she sets on her account. Two members may have the same name, and that gives neither any right to the other's patterns.
- A pattern has a palo, a tempo of 40 to 400 beats a minute, and notes if she wants them.
- The name of a teacher, a pattern or a member, and the name on an invitation, is refused if it has nothing but white space and Unicode's default ignorable characters. Any other is saved as it was typed. An older name like that stays, but a change to its pattern has to replace it.
- While the teacher on a saved pattern's form differs from the saved one, and other patterns of hers credit that, a box under it offers to correct those too. The suggestions open below that offer, or above the field, so they never cover it. It's unticked whenever it appears, even when an unsaved change comes back, and again if this pattern is given another teacher on another device.
- A correction goes by the book as it is when she saves. So it leaves out a pattern that has been removed or given another teacher, and takes in one that has gained the old spelling. Its message counts those that it changed, with this one.
- A correction is refused, and says why, if one of the other patterns has an older name that doesn't show. She has to name that one first.
- A pattern has 2 to 32 beats, and at least one clap, which may be on an and. Its length and tempo count whole beats, and an and is moved or removed with its beat.
- The and after 3 is written "3&". A pattern's ands are drawn, as diamonds, if any is clapped. The form also shows them when she asks.
- The contributor gives her first beat's number, from 1 to the pattern's length, and any other is refused. The numbers run on and wrap, as in 12, 1, 2 … 11, on every screen. The dial has the highest on top, and marks her first beat.
- "Move the start" keeps each clap's number. Shortening a pattern below its first number resets that to 1.
- If she changes a pattern on two devices, its beats, ands and first number are kept or replaced together. If both devices changed any of them and they differ, she's asked, and "Keep mine" or "Use theirs" takes all three from that device. Each of her other fields is kept or replaced by itself.
- A blank or traditional pattern starts on 1, with silent ands. So does one from before the book had ands and numbers.
- A pattern that she hasn't saved yet, or a change to one, stays on that device until she saves or cancels it. It's there when she comes back to its form, even after signing out, and isn't shown to another member. The exception is a change to a saved pattern's claps or count that was stored before the two were kept together. It has only one of them, so the form says that it couldn't be put back.
- Variants form a family: a pattern that's linked with one of them is linked with all, and is kept apart from the cycle's other families.
- A new match waits for the director, even if she has already decided on the others with that cycle.
- The director may give a reason, which every member can read. It's shown for as long as one of the patterns that it was about stays where it was, and doesn't come back if that one is decided on again. Reconsidering a pattern erases its reason, and has it wait again.
- The book shows 30 cards at a time, and so does each part of the Matches screen.
- A search of the book that finds one variant shows its whole family.
- A contributor who changes her words, or starts her count somewhere else, keeps the director's decision. If she changes the cycle itself, even by one and, the decision about her pattern lapses, and the others' stay.
- Patterns of different lengths can be laid together. Both repeat until they come round together, and the figures are for that whole span.
- A pattern that's another written out twice doesn't match it, since their lengths differ.
- Two patterns that are laid together go beat for beat, at the first one's tempo.
- The score, the lists and Listen begin at the first pattern's first beat. Places are numbered from the first 1 in its count, through the whole span, and wrap. So a 12 counted from 12, in a span of 24, reads 24, 1, 2 … 23.
- The second's first beat comes in on a place from 1 to its own length. It opens on its own first number, so the two 1s fall together.
- "Half a beat later" brings it in on that place's and. The arrows and "Try another start" keep the half, and "Line them up" or picking a pattern turns it off.
- The address remembers the half, and how long after the first pattern's first beat the second comes in. So renumbering a pattern moves no clap in a link that has a start in it. One that has none puts the two 1s together.
- "Ands that nobody fills" appears only when some clap, as laid, falls on an and. "Try another start" gives the same figures. On a phone the figures are above the dial.
