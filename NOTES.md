# Notes

## Open questions
- **What should stop someone from flooding the book? Please settle this before strangers can reach the app.** Anyone may join, a member may add any number of patterns, and nobody else can remove them. The brief sets no limit, so we set none. About 320 copies of one cycle are enough that the director can't decide on it any more, 2,000 make the Matches screen take 15 seconds, and 30,000 patterns with the longest notes, which a script adds in 20 seconds, keep the book from opening. Staff can still disable her, but her patterns stay. We suggest joining by invitation only, and letting an admin hide a disabled member's patterns. A limit for each member wouldn't be enough while she can join again.
- **Should an invitation end when whoever sent it is disabled or demoted?** It doesn't. So an admin who has invited a second address of hers as an admin can come back through it for a week. The People screen lists it, and another admin can delete it.
- **Who is "anyone"?** We took it to mean anyone who has signed in, whatever their role. A visitor sees nothing of the book.
- **Who may join?** Anyone who confirms an email address becomes a member. To admit people by invitation only, set `anyone_may_join` to false in share/joining.stet.
- **Should anyone be able to remove the pattern of someone who has left?** The brief says that only its contributor can change a pattern, so nobody can, and it stays in the book under her name.
- **Is 32 beats enough?** The brief gives no limit. That fits a twelve-beat compás written in half beats, but not two of them.
- **Should the screens be in Spanish?** They're in English, as the brief is.

## Rules that always hold
Who may do what:
- A visitor can only join, sign in or reset a password.
- A member can read the whole book, add patterns, change or remove her own, and lay any two together.
- The musical director can also link matching patterns, keep them apart, take a decision back, and invite or disable members.
- An admin can do all that the director can, and gives out the roles.
- Only the director and admins see email addresses.

Patterns:
- Every beat is silent, soft or accented, and every pattern credits a teacher.
- A pattern is always in the name of the member who wrote it down.
- Only its contributor can change or remove a pattern. Not even the director or an admin can.
- A member's name is her credit, and once she has joined only she can change it. The director or an admin only chooses the name on an invitation.

Matches:
- Two patterns match only when they have the same length, and shifting the start makes every beat agree. A soft clap doesn't agree with an accent.
- Only the director links patterns or keeps them apart. The app finds matches, and never links one by itself.
- Only patterns that match are ever linked.
- No two patterns are both linked and kept apart.
- A decision changes nobody's pattern, so each contributor keeps her own count and credit.
- The director never decides on something that she hasn't seen. If it has changed meanwhile, she's shown it again.

Laying two together:
- A shared accent is a beat that both patterns accent, and a gap is a beat on which both are silent.
- Laying patterns together changes neither.

## Other rules that you'd notice
- A pattern's contributor is shown by her current name, which she sets on her account. Two members may have the same name, and that gives neither any right to the other's patterns.
- A pattern has a palo, a tempo of 40 to 400 beats a minute, and notes if she wants them.
- A teacher's name only has to be more than spaces. Nothing checks that it's a real one, or even that it shows.
- A pattern has 2 to 32 beats, and at least one clap. It's numbered from 1, at the beat where its contributor starts.
- A pattern that she hasn't saved yet, or a change to one, stays on that device until she saves or cancels it. It's there when she comes back to its form, even after signing out, and isn't shown to another member.
- Variants form a family: a pattern that's linked with one of them is linked with all, and is kept apart from the cycle's other families.
- A new match waits for the director, even if she has already decided on the others with that cycle.
- The director may give a reason, which every member can read. It's shown for as long as one of the patterns that it was about stays where it was, and doesn't come back if that one is decided on again. Reconsidering a pattern erases its reason, and has it wait again.
- The book shows 30 cards at a time, and so does each part of the Matches screen.
- A search of the book that finds one variant shows its whole family.
- A contributor who changes her words, or starts her count somewhere else, keeps the director's decision. If she changes the cycle itself, the decision about her pattern lapses, and the others' stay.
- Patterns of different lengths can be laid together. Both repeat until they come round together, and the figures are for that whole span.
- A pattern that's another written out twice doesn't match it, since their lengths differ.
- Two patterns that are laid together go beat for beat, at the first one's tempo.
