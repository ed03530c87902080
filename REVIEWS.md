# Reviews

## January 8, 2027, at 8e1e957

I found three small bugs. None moved a note to the wrong adult, accepted an old acknowledgment or showed a reply to another guardian.

### What I tried
- **The built server:** visitors and guardians on the staff's routes; the limits on dates and text; 100 races of an acknowledgment, a reply and a swap; 70 replies to one thread, 16 at a time; and a kill, followed by the same reply again.
- **The page, in scenes:** old and offline screens, lost answers, reloads with unsent text, a swap or a removed guardian while a form is open, the limits of a swap, odd addresses, odd names in emails, searching and sorting, and a phone's width.
- **A school of 300 children, 600 guardians and 10,000 open notes,** in Chromium.
- I didn't try data from an earlier release, a change of time zone or a real mail relay.

### Bugs
Scenes start on Monday, March 1, 2027, with the people in src/cast.tests.

1. **Adding a guardian can rename another, even when the form is refused.**
   - Input: on Maya's page, the office chooses "Add a guardian", and invites "Grandma Jo" at jo@example.com, as "Grandma". Before she accepts, they invite "Grandpa Al" at the same address, which the couple share.
   - Right answer: Jo keeps her name. A refused form should change nothing, and once she has accepted, the same input is just told that the address has an account.
   - What happened: the form said "Grandpa Al is already one of Maya's guardians." After Cancel, Jo's card read "Grandpa Al, Grandma", and her name was gone. On another child's page there's no warning at all. Inviting "Al" at JO@example.com for Ben gave Ben to Jo's account, and Maya's guardians became Dana, Sam and Al.

2. **A space after a group's name leaves a child out of the group's notes.**
   - Input: Maya is in "Owls". The office adds Ben to "Owls ", with a space at the end, as a phone's keyboard leaves. Tess opens "Write a note", presses the first "All of Owls", and posts.
   - Right answer: there's one such button, and both children get the note, since the two groups' names look the same.
   - What happened: there were two buttons, both "All of Owls". Only Maya got a note, so Ben's guardians had nothing and nothing was flagged.

3. **The Notes table's search misses the words in its Day column.**
   - Input: there are notes whose rows say "Tomorrow, after school", "Thursday, Mar 4, before school" and "Thursday, Mar 4, after school". Search for "Thursday", "Tomorrow" or "before school".
   - Right answer: the rows that show those words. NOTES.md says "The table's search goes by what's shown".
   - What happened: each found no rows, as if there were no such notes. "Mar 4" found its two.

### For the owner to decide
These follow NOTES.md or README.md, or aren't ruled out there, but could hurt someone. I saw each.

- **A reply can reach nobody.** With every office and admin account on Maya's record, and the note's teacher disabled, Dana's reply was accepted and no member of staff could see it, or that it existed. Her form says "This goes to the school." NOTES.md names this only for the office's own notes.
- **A second account gets round the privacy of replies.** If Olive from the office is on Maya's record under a home address, her work account reads Dana's replies. That takes no ill will, only inviting her as any other parent. An admin who is a parent can also invite a second office account, as README.md says, and that account read Dana's thread.
- **A teacher who is removed as a guardian still follows the child.** Their Notes table has each note's words, day and adult, and is sent that adult's phone number.
- **Rewording a note that was passed on asks for no call back.** The office phoned Grandpa about "Boots", Tess changed it to "No boots" for the same day, and Dana acknowledged that. The follow-up list was then empty, though Grandpa has the old words.
- **Someone who accepts their invitation isn't emailed about the notes that are waiting.** Those stop being flagged as soon as they choose a password, even if they never sign in.
- **The list of children says "Every day covered" when a morning is swapped to nobody.**
- **The follow-up list has no pages, and unacknowledged notes never leave it.** With 10,000 rows it took 15 seconds to open, of which the server took 0.2. The Notes table took 1 second.

## January 8, 2027, a second look, at b297987

I looked where the review above didn't, and found two more small bugs. Neither sent a note to the wrong adult, accepted an old acknowledgment or showed a reply to another guardian. The code hasn't changed since that review, so its findings stand too.

### What I tried
- **Upgrades:** data saved by builds of 487f2c8, cccfb78, 6d8de53 and 06a589d, each killed with mail still waiting. Notes, replies, lines, calls back, sessions and mail came through as NOTES.md says. An old release refuses the upgraded data, and a second server refuses a folder that's in use.
- **Time:** changing zone by 26 hours after a new pattern, midnight on each side of a clock change, screens left open over midnight, and a browser in another zone.
- **Mail,** through a small SMTP relay of my own: refusals, a full mailbox among good ones, odd school names, international addresses, 300 emails at once, and missing settings.
- **Invitations** that expire, are withdrawn or are disabled, and a child who has left.
- **The page, in Chromium:** forms by keyboard, a half-typed date, two guardians sharing a browser, an unsaved pattern whose guardian is removed, and a note for 300 children.
- **100 guardians' lists refreshing at once,** in a school with 9,600 notes and 30,000 swapped days. The slowest took 21 ms.
- `stet release` passes. I didn't try a relay with TLS or a login. Nor did I try the Dockerfile or out/backup, since `stet deploy docker` doesn't run with this copy of Stet.

### Bugs
Dates and people are as in the review above.

1. **Pressing Enter on a misspelled child's name posts the note without them.**
   - Input: Maya is in Owls and Ben is in Foxes. On "Write a note", press "All of Owls" and type "Boots". Go back to "Who it's about" to add Ben, type "Benn", and press Enter.
   - Right answer: the form stays open, to correct the name. Enter is how that field adds a child, and with "Ben" it adds him and posts nothing.
   - What happened: the field said "No matches", and Enter posted the note for Maya alone and emailed Dana. The page said "Posted 1 note." Ben got no note, and nothing said that a name was left out. Typing "Ben" correctly and then clicking Post, without picking him, leaves him out too.

2. **The Children table's search doesn't find the children who have nobody.**
   - Input: add Ben with no pattern, so that his row reads "Nobody" and "14 days with nobody". On Children, search for "Nobody".
   - Right answer: Ben's row, just as "Dana" finds the children who have Dana in that column.
   - What happened: "No results", as if every child had an adult. "With nobody" and "covered" find nothing either. This is like bug 3 above, in another table.

### For the owner to decide
NOTES.md and README.md don't rule these out, but they could hurt someone. I saw each.

- **Someone who is phoned with a note's new day isn't phoned again if that's off too.** The office passed a Thursday note on to Grandpa, and Tess moved it to Friday. The row said that it was now for Friday, and the office marked it as told. Tess then withdrew it, and the follow-up list was empty. If she withdraws it during the call, "Mark as told" still goes through, even from a screen that says Friday. A second change of day does stop that press.
- **Staff aren't told when a guardian's email is refused.** Dana acknowledged a note, Tess withdrew it, and the relay refused Dana's address. The server gave up after one try, and only its log said so. The follow-up list was empty.
- **Withdrawing an invitation leaves that person on the child, with their days.** The office withdrew Jo's expired invitation and invited her again from Maya's page. Maya then had two guardians called Jo, and the calendar said "Jo" on every day. Jo signed in to "Today isn't one of your days", and her notes stayed flagged as "Jo can't open it".
- **A withdrawn note looks current under "With new replies".** Its row read "Pickup at 3", "Dana: Is that still on?" and "To Dana", with her number and no word that it was withdrawn.
- **A child who has left still gets mail.** Tess moved such a child's note to one of Sam's days, and he was emailed. His list said "The office has no child on record for you", above a note about Maya to acknowledge.
