# Messages for Today's Grown-Up

An after-school message board that gives each note to whichever adult has the child when it matters. Each note is for before school or after school, and a morning is with whoever had the night before.

- **The office** records each child's guardians, two-week pattern, and swapped days and mornings. It follows up the notes that haven't got through, and phones back if one that it passed on is off.
- **Teachers** write a note for one part of a day, to one child or a whole group, and see whom it will go to. Their lists, like the office's, show a note's latest reply.
- **Guardians** get an email and a daily list, where they acknowledge and reply in private. If a note leaves them, the list says so under the day and part that it was for.

Group names that differ only in spaces at their ends, or in how many are between words, are one group. Any other difference, even a capital, makes another group, so "Owls" and "owls" each have their own "All of" button.

NOTES.md has the rules.

## Limits that a school should know of

- **Staff aren't told when a guardian's email is refused,** even one about a withdrawal. Only the server's log says so.
- **Some calls back aren't asked for.** Rewording a note that was passed on asks for none. Nor does withdrawing or moving a note after someone was phoned with its new day, unless that call was recorded as passing it on.
- **A reply can reach nobody,** if the note's author is disabled and every office and admin account is related to that family.
- **A second account gets round the privacy of replies.** Add a parent who is on the staff as a guardian by their work account. An admin who is a parent could still invite a second office account, so choose admins with care.
- **A teacher who is removed as a guardian still sees that child's notes,** and whom they go to, as every teacher does.
- **Someone who accepts an invitation isn't emailed about the notes that are waiting.** Those stop being flagged as soon as they choose a password.
- **Withdrawing an invitation leaves that person on the child, with their days.** Remove them on the child's page too.
- **A child who has left keeps their notes and guardians,** who are still emailed if one of those notes is edited or moves.
- **"Every day covered" leaves out mornings,** even one that's swapped to nobody.
- **The follow-up list has no pages,** and an unacknowledged note stays until it's withdrawn or passed on. With 10,000 it took 15 seconds to open.

## Starting it

    ADMIN_EMAIL=you@example.com ADMIN_PASSWORD='a long password' stet run --watch

Sign in at http://127.0.0.1:8081. Set the time zone, invite staff under People, and then add children and their guardians. Nobody can join without an invitation, and `stet run` prints each email instead of sending it. It needs Node 22.15 or later.

To check a change, run `stet prove --thorough` and `stet test --thorough --scripts`. Run `stet accept` after changing a saved type.

Start reading at src/child.stet (who has the child), src/routing.stet (moving notes), src/state.stet with src/rules.stet (the rules), and src/access.stet with src/privacy.stet (who may see what). The page starts in site/src/app.stet.

## What's proved

Here "day" means one part of a day, before school or after, and "coming" means today or later. "The author" is whoever wrote the note.

### Who has the child
- A pattern repeats every 14 days, and a swap overrides it. A child is only ever with one of their current guardians.
- A morning is with whoever it's swapped to, or else with whoever had the night before, even if that's nobody. Swapping a morning gives it to that adult, and only works for today or later. New patterns and swaps of days don't undo it.
- A new pattern applies from today, and leaves the last three nights as they were. No change takes last night from a guardian who stays, or gives it to one. A new child had nobody last night.
- Removing a guardian takes them out of the pattern and the swaps, and changes nobody else's days. They stay on the child's record as a past guardian.
- Only the office changes children, guardians, schedules and the school's settings. No child is deleted.

### Notes
- **A note goes to the adult who has the child on its day,** or to nobody if nobody has. When a schedule or the time zone changes, every coming note follows, unless it's withdrawn.
- A past day's notes keep their adult and their words. A withdrawn note never changes, except to record that the office called someone back.
- **A note loses its acknowledgment when its adult, words, kind or day change,** and at no other time.
- **An acknowledgment from an old screen is refused,** even if the note has since come back to that guardian. Only the adult who has a note can acknowledge it, and not once they're taken off the child. From their up-to-date screen it's always saved, unless the note is withdrawn.
- A note remembers each adult and day that it has left, and why, until it's back with them on that day. It never names an adult who didn't have it.
- A note remembers each day for which the office passed it on. That's only cleared when the note is off for that day, and its history says who in the office called back.
- Only staff post notes, in their own name. Only the author or the office edits or withdraws one, and only the office marks one as passed on. None is deleted, or given another child or author.

### A guardian's list
- It has every note that they have yet to acknowledge, however old, and no note that isn't theirs. Each has its saved child, words, day and acknowledgment, and the whole of their own thread. A withdrawn note has no words.
- It names only their own children, and marks just the days of the next two weeks that are theirs.
- **Having one part of a day never opens the other.** A coming note for a part that isn't theirs can't be read on their list, acknowledged or replied to. A guardian who is on the staff still sees every note in the Notes table.
- **No note vanishes.** If they've had a note for a coming day that's theirs, that day has the note, or a line that says it's off.
- There's a line under each day that a note of theirs has left, until the day has passed or the note is back, and no other lines. After a swap it says "no longer yours", or "no longer applies" if the day is theirs again. A removed guardian gets none.

### The follow-up list
Staff are never refused this list. Each note below is on the office's and its author's.
- **It has every note that isn't acknowledged, withdrawn or passed on.** A note is flagged just when it has no adult, or its adult has been taken off the child or is recorded as unable to sign in.
- Any other is due from its day, or from the last weekday before if it's for a morning. Until then it's listed for later.
- "With new replies" has just the notes with a new reply that this member of staff may read.
- "Tell them it's off" has a row for each coming day that a note was passed on for, if the note is withdrawn or is now for another day. The row has what the office recorded, the note's words and what became of it. There are no other rows, and nobody else gets them.

### Replies
- **Guardians never see each other's replies.** A guardian's list is exactly the same whatever is in anyone else's threads.
- **Among staff, only the office and the author can read a note's replies.** They can't either if they share, or have shared, a child with any of that child's guardians, past or present. That includes their own child.
- Replies leave no trace in the list of children, a note's details and history, or the Notes table outside its "Latest reply" column. Replying, answering and marking as read change no note, child or person.
- **The reply on a staff list is that note's,** and only goes to staff who may read it. It's the latest that's still new, marked as new, or else the latest of all, cut after 100 characters. It's under the name of the guardian who is saved as its writer, and the school's answers are left out. Saving the right writer is only tested.
- A reply is only added to the thread of the adult who has the note, and is never changed, moved or deleted. The guardian's reply is accepted unless the note is withdrawn or the thread has 50 messages.
- A guardian's reply is new until staff who may read it clear that. Fetching a list can't clear it, or acknowledge a note. That the page does neither by itself is only tested.

### Invitations
- **An invitation never changes anyone's name,** whether it's sent from a child's page or under People. Refusing an address that's invited under another name is only tested.

### Where the proofs stop
- They trust Stet's store and accounts, and end at what the server sends. They don't cover the page, the emails, a panic, or what could be learned from timing.
- They know people by their accounts. If a parent on the staff has one account for work and another as a guardian, nothing hides their family's replies from the first.
- They rely on "today", the dates of the next two weeks and a thread's size, which are only tested. They trust the store's ids to say which reply is the latest.
- They cover the changes that this release makes, and not what an earlier one saved. So a note that left a day under an earlier release may have no line there. At a start, older rows are only checked for a missing child or note, and for a thread whose guardian isn't on the child's record.
- That replies leave no trace is proved for the lists named above, in src/privacy.stet. A new query has to be added there.

## What's only tested

- That staff's requests are accepted and save what they asked for, including a new pattern or a swap of days.
- That a reply or an answer is saved on the right note, under its writer's name and as it was typed, and that whom the office told is too.
- That the Notes table has every note, and that a note's row on it or on the follow-up list has the right child, words, adult and phone number.
- Who is emailed, and about what.
- Which children are in a group, and that a note is posted for every child whom its writer chose.
- That a refused invitation changes nothing and sends no email.
- That a day which a new time zone reopens follows the latest pattern, and that the office's calendar and "Who will get it" name the right adults.
- That a guardian's list has a row of days for each of their children who hasn't left.
- The order of each list, including that mornings come first, that nothing is on one twice, and when an acknowledged note leaves it.
- That the record of who can sign in follows their account. src/attention.tests compares the flag with really signing in.
- That no other answer from the server, such as a refused change, lets one guardian tell that another has replied or been answered. The same goes for a lost note's new words, day and adult, whether it was withdrawn, and who has the other part of a day. src/access.tests plays those scenes with and without the secret.
- That each route refuses the roles that it isn't for, and that staff see every thread that they should.
- Converting the notes that earlier releases saved.
- Which day it is in the school's time zone, races, lost replies and restarts.
- Everything on the page, including that each table's search finds the words that its rows show, that a withdrawn note says so, that an open list keeps up with replies, and the layout on a phone.

src/model.tests plays generated weeks on the server and on a plain model, and compares every guardian's list, follow-up list, Notes table, thread and email after each step. It has two children, both parts of a day, swapped mornings, replies, notes passed on and called back, guardians who are removed, disabled or on the staff, and changes of time zone.

Admins give out roles, and can demote or disable each other.

## Parts

The page uses Stet's look, data tables, dialogs, menus, tabs, toasts, tooltips, comboboxes, avatars and icons. The calendars are grids of its own, since data_table is for rows to sort and filter. It leaves out shortcuts, since no screen has enough commands to need them.

## Putting it online
Stet's pages are experimental, and `stet doc KNOWN.pages` lists their known bugs.

For a hosting service, run `stet release --verify --target x86_64-linux-gnu` and then `stet deploy docker`, which adds a Dockerfile and out/backup. Ship everything in out/, and give it these settings. `stet doc DEPLOY BACKUPS` has the rest.
- HOST=0.0.0.0 serves other machines, and PORT is 8080 by default. HOSTS lists the names that people call it by, separated by commas, such as notes.example.com or a router's nas.lan or nas.fritz.box. The server refuses any other, apart from an address or a local name such as localhost.
- STET_BEHIND_PROXY=https says that a proxy in front of it handles TLS. With no proxy, as on a local network, set it to `none`. Passwords and cookies then travel unencrypted.
- DATA is the folder that it saves in, which has to be on a disk that lasts. After the first start, set DATA_THERE=1, so that it won't start empty if that disk is missing. Back it up with `out/backup --from FOLDER --to NEW_FOLDER`, and never with cp. Do that before an upgrade too, since going back to an earlier release can take a backup.
- ADMIN_EMAIL and ADMIN_PASSWORD add an admin. Use an address that's yours, since its mail can reset the password. If no admin can sign in, a new address adds another.
- SMTP is the mail relay's HOST:PORT, and SMTP_LOGIN is user:password@HOST if it needs a login. MAIL_FROM is the sender's address, and SITE_URL is where a mail's links lead.
