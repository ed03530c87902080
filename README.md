# Messages for Today's Grown-Up

An after-school message board that gives each note to whichever adult has the child when it matters. Each note is for before school or after school, and a morning is with whoever had the night before.

- **The office** records each child's guardians, two-week pattern, and swapped days and mornings. It follows up the notes that haven't got through, and phones back if one that it passed on is off.
- **Teachers** write a note for one part of a day, to one child or a whole group, and see whom it will go to. Their lists, like the office's, show a note's latest reply.
- **Guardians** get an email and a daily list, where they acknowledge and reply in private. If a note leaves them, the list says so under the day and part that it was for.

NOTES.md has the rules and the open questions.

## Starting it

    ADMIN_EMAIL=you@example.com ADMIN_PASSWORD='a long password' stet run --watch

Sign in at http://127.0.0.1:8081. Set the time zone, invite staff under People, and then add children and their guardians. Nobody can join without an invitation, and `stet run` prints each email instead of sending it. It needs Node 22.15 or later.

To check a change, run `stet prove --thorough` and `stet test --thorough --scripts`. Run `stet accept` after changing a saved type.

Start reading at src/child.stet (who has the child), src/routing.stet (moving notes), src/state.stet with src/rules.stet (the rules), and src/access.stet with src/privacy.stet (who may see what). The page starts in site/src/app.stet.

## What's proved

Where this speaks of a note's day, each part counts as a day of its own.

For every change that the server can make:
- A note is addressed to the adult who has the child in its part of the day, or to nobody if nobody has. When a schedule or the time zone changes, so is every note for today or later that hasn't been withdrawn. A past day's notes keep their adult and their words, and a withdrawn note only changes when the office calls someone back about it.
- A new child had nobody last night, and no adult who stays a child's guardian gains or loses last night. So a new pattern leaves today's morning alone.
- A note loses its acknowledgment when its adult, words, kind, day or part change, and at no other time. Only the adult who has it can give one, and not once they're taken off the child.
- A note that leaves an adult, or one of their days, records the adult, the day, and whether a change of day took it. Nobody else gets such a record. It stays as it is until the note is back with them on that day, and then goes.
- Only staff post notes, in their own name. Only its author or the office edits or withdraws one, and only the office marks one as passed on. None is deleted, or given another child or author.
- Passing a note on records its day. Only the office changes that record, and the day stays in it until the note is off for that day and its history says who called back.
- Only the office changes children, guardians, schedules and the school's settings. No child is deleted, and a guardian who is removed stays on their record.
- A reply is only added to the thread of the adult who has the note, and is never changed, moved or deleted. A guardian's is marked as new, and only staff who may read it can clear that. A guardian never takes a thread past 50 messages.

For what the server sends:
- **The follow-up list** has every note that isn't acknowledged, withdrawn or passed on, for the office and for its author. The flagged ones are just those with no adult who is still the child's guardian and is recorded as able to sign in. Any other is listed as due from its day, or from the last weekday before that if it's for a morning, and as for later until then. Staff are never refused that list.
- It has a row under "Tell them it's off" for each day in a note's record of being passed on, from today on, if the note is withdrawn or is now for another day. That's for the office and the author alone, and has what the office recorded for that day, the note's words, and either that it's withdrawn or what it's now for. There are no other rows.
- **A guardian's list** has every note that they have yet to acknowledge, however old, and no note that isn't theirs. Each has its saved child, words, day and acknowledgment, and the whole of their own thread. A withdrawn note has no words.
- That list names only their own children, and for each, just the parts of the next two weeks that are theirs.
- That list has a line under each day that a note of theirs has left, until that day has passed or the note is back. A swap's line says "no longer yours" while the day isn't theirs, and "no longer applies" while it is. A removed guardian gets none, and there are no other lines.
- **So no note vanishes.** If a guardian has had a note for a coming day that's theirs, that day has the note, or says that it's off. That leaves out a day which the note left under an earlier release.
- **One part never opens another.** A guardian can't read, acknowledge or reply to a coming note for a part of a day that isn't theirs, whichever other parts are. That starts from each coming note being with the right adult, as above.
- **A guardian's list is exactly the same whatever is in anyone else's threads.** So are the staff's list of children, a note's details and history, and all of the Notes table but its replies, including any refusal. Replying, answering and marking as read change no note, child or person.
- **A reply on a staff list is that note's, under the name of the guardian who wrote it.** Each row of the Notes table, and of the follow-up list but for "Tell them it's off", has the latest reply that's still new, marked as new, or else the latest of all, cut after 100 characters. It's never the school's answer. Only the office and the note's author get it, and not if they share or have shared a child with one of that child's guardians. For anyone else the row has none, whether or not there are replies.
- Seeing a list can't mark a reply as read or acknowledge a note, since the compiler doesn't let a query change anything.
- Someone who shares or has shared a child with one of a child's guardians, past or present, never gets the staff's view of that child's threads, or a new reply about them on the follow-up list. That includes their own child. Otherwise that list has each new reply, for the office and the note's author.

For the functions that decide:
- A pattern repeats every 14 days, a swap comes before it, and a child is only ever with one of their current guardians. Removing a guardian takes them out of the pattern and the swaps, and changes nobody else's days or mornings.
- A morning is with whoever it's swapped to, or else with whoever has the day before, even if that's nobody. A swap of a morning that's accepted is for today or later, and gives it to that adult. New patterns and swaps of days leave it alone.
- A new pattern applies from today, and leaves the last three nights as they were, since a new time zone can reopen two days.
- An acknowledgment from an old screen is refused, even if the note has since come back to that guardian. One from the guardian's up-to-date screen is saved, unless the note is withdrawn. Their reply is accepted too, while their thread has room.
- Only one function can read a saved reply. It gives it to the thread's guardian, and otherwise only to the note's author or the office, and not if they share or have shared a child with that guardian, or with any other that the child has had.

### Where the proofs stop
- They trust Stet's store and accounts, and end at what a query returns. They don't cover the page, the emails, a panic, or what could be learned from timing.
- They take "today", the dates of the next two weeks and a thread's size from the functions that work those out, which are only tested.
- They take the latest reply to be the one with the greatest id, and trust the store to give out ids in order.
- The rules are about changes, so they say nothing of rows that an earlier release saved. Each is also checked at run time, and no route can skip its proof.
- That staff are never refused their list needs each note's child, and each new reply's note, to exist. Hiding a co-parent's replies needs each thread's guardian to be on the child's record. Those are proved of every change, and checked of older rows when a new release starts.
- src/privacy.stet only covers the queries that it names.

## What's only tested

- That staff's requests are accepted and save what they asked for, and that a reply, or whom the office told, is saved as it was typed.
- Who is emailed, and about what.
- That a day which a new time zone reopens follows the latest pattern, and that the office's calendar and "Who will get it" name the right adults.
- That a guardian's list has a row of days for each of their children who hasn't left.
- The order of each list, including that mornings come first, that nothing is on one twice, and when an acknowledged note leaves it.
- That the record of who can sign in follows their account. src/attention.tests compares the flag with really signing in.
- That no other answer from the server, such as a refused change, lets one guardian tell that another has replied or been answered. The same goes for a lost note's new words, day and adult, whether it was withdrawn, and who has the other part of a day. src/access.tests plays those scenes with and without the secret.
- That each route refuses the roles that it isn't for, and that staff see every thread that they should.
- Converting the notes that earlier releases saved.
- Which day it is in the school's time zone, races, lost replies and restarts.
- Everything on the page, including the table's search, that an open list keeps up with replies, and the layout on a phone.

src/model.tests plays generated weeks on the server and on a plain model, and compares every guardian's list, follow-up list, Notes table, thread and email after each step. It has two children, both parts of a day, swapped mornings, replies, notes passed on and called back, guardians who are removed, disabled or on the staff, and changes of time zone.

Admins give out roles, and can demote or disable each other. An admin who is also a parent could invite a second office account and read their family's replies with that. So choose admins with care.

## Parts

The page uses Stet's look, data tables, dialogs, menus, tabs, toasts, tooltips, comboboxes, avatars and icons. The calendars are grids of its own, since data_table is for rows to sort and filter. It leaves out shortcuts, since no screen has enough commands to need them.

## Putting it online
Stet's pages are experimental, and `stet doc KNOWN.pages` lists their known bugs.

For a hosting service, run `stet release --verify --target x86_64-linux-gnu` and then `stet deploy docker`, which adds a Dockerfile and out/backup. Ship everything in out/, and give it these settings. `stet doc DEPLOY BACKUPS` has the rest.
- HOST=0.0.0.0 serves other machines, and PORT is 8080 by default. HOSTS lists the names that people call it by, separated by commas, such as notes.example.com or a router's nas.lan or nas.fritz.box. The server refuses any other, apart from an address or a local name such as localhost.
- STET_BEHIND_PROXY=https says that a proxy in front of it handles TLS. With no proxy, as on a local network, set it to `none`. Passwords and cookies then travel unencrypted.
- DATA is the folder that it saves in, which has to be on a disk that lasts. After the first start, set DATA_THERE=1, so that it won't start empty if that disk is missing. Back it up with `out/backup --from FOLDER --to NEW_FOLDER`, and never with cp. Do that before an upgrade too, since going back to an earlier release can take a backup.
- ADMIN_EMAIL and ADMIN_PASSWORD add an admin. Use an address that's yours, since its mail can reset the password. If no admin can sign in, a new address adds another.
- SMTP is the mail relay's HOST:PORT, and SMTP_LOGIN is user:password@HOST if it needs a login. MAIL_FROM is the sender's address, and SITE_URL is where a mail's links lead.
