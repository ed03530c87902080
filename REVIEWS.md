# Reviews

## January 8, 2027, at 8e1e957

I found three small bugs. None moved a note to the wrong adult, accepted an old acknowledgment or showed a reply to another guardian.

### What I tried
- **The built server:** visitors and guardians on the staff's routes; the limits on dates and text; 100 races of an acknowledgment, a reply and a swap; 70 replies to one thread, 16 at a time; and a kill, followed by the same reply again.
- **The page, in scenes:** old and offline screens, lost answers, reloads with unsent text, a swap or a removed guardian while a form is open, the limits of a swap, odd addresses, odd names in emails, searching and sorting, and a phone's width.
- **A school of 300 children, 600 guardians and 10,000 open notes,** in Chromium.
- I didn't try data from an earlier release, a change of time zone or a real mail relay.

### Bugs
Scenes start on Monday, March 1, 2027, with the people in src/cast.tests.

1. **Adding a guardian can rename another, even when the form is refused.**
   - Input: on Maya's page, the office chooses "Add a guardian", and invites "Grandma Jo" at jo@example.com, as "Grandma". Before she accepts, they invite "Grandpa Al" at the same address, which the couple share.
   - Right answer: Jo keeps her name. A refused form should change nothing, and once she has accepted, the same input is just told that the address has an account.
   - What happened: the form said "Grandpa Al is already one of Maya's guardians." After Cancel, Jo's card read "Grandpa Al, Grandma", and her name was gone. On another child's page there's no warning at all. Inviting "Al" at JO@example.com for Ben gave Ben to Jo's account, and Maya's guardians became Dana, Sam and Al.

2. **A space after a group's name leaves a child out of the group's notes.**
   - Input: Maya is in "Owls". The office adds Ben to "Owls ", with a space at the end, as a phone's keyboard leaves. Tess opens "Write a note", presses the first "All of Owls", and posts.
   - Right answer: there's one such button, and both children get the note, since the two groups' names look the same.
   - What happened: there were two buttons, both "All of Owls". Only Maya got a note, so Ben's guardians had nothing and nothing was flagged.

3. **The Notes table's search misses the words in its Day column.**
   - Input: there are notes whose rows say "Tomorrow, after school", "Thursday, Mar 4, before school" and "Thursday, Mar 4, after school". Search for "Thursday", "Tomorrow" or "before school".
   - Right answer: the rows that show those words. NOTES.md says "The table's search goes by what's shown".
   - What happened: each found no rows, as if there were no such notes. "Mar 4" found its two.

### For the owner to decide
These follow NOTES.md or README.md, or aren't ruled out there, but could hurt someone. I saw each.

- **A reply can reach nobody.** With every office and admin account on Maya's record, and the note's teacher disabled, Dana's reply was accepted and no member of staff could see it, or that it existed. Her form says "This goes to the school." NOTES.md names this only for the office's own notes.
- **A second account gets round the privacy of replies.** If Olive from the office is on Maya's record under a home address, her work account reads Dana's replies. That takes no ill will, only inviting her as any other parent. An admin who is a parent can also invite a second office account, as README.md says, and that account read Dana's thread.
- **A teacher who is removed as a guardian still follows the child.** Their Notes table has each note's words, day and adult, and is sent that adult's phone number.
- **Rewording a note that was passed on asks for no call back.** The office phoned Grandpa about "Boots", Tess changed it to "No boots" for the same day, and Dana acknowledged that. The follow-up list was then empty, though Grandpa has the old words.
- **Someone who accepts their invitation isn't emailed about the notes that are waiting.** Those stop being flagged as soon as they choose a password, even if they never sign in.
- **The list of children says "Every day covered" when a morning is swapped to nobody.**
- **The follow-up list has no pages, and unacknowledged notes never leave it.** With 10,000 rows it took 15 seconds to open, of which the server took 0.2. The Notes table took 1 second.
