# Messages for Today's Grown-Up

This is a message board for schools whose children live in more than one home. A note that says to pack boots on Thursday is no use to the parent who has the child on Friday, so each note goes to whichever adult has the child when it matters.

- **The office** records each child's guardians, their two-week pattern and any swaps. It follows up the notes that haven't got through.
- **Teachers** write a note for one child or a whole group. It's for before school or after school on one day, and a morning belongs to whoever had the night before.
- **Guardians** get an email and a daily list, where they acknowledge notes and reply in private.

## From an empty start to a first note

You need Stet, and Node 22.15 or later. Run this in the project's folder. It saves what you enter in data/.

    ADMIN_EMAIL=you@example.com ADMIN_PASSWORD='a long password' stet run

1. Open http://127.0.0.1:8080, and sign in with that address and password. Press "Set the time zone", pick yours, and save it.
2. Under People, press "Invite someone". Invite Tess, at tess@example.com, as a teacher.
3. Under Children, press "Add a child", and add Maya to the group Owls. On her page, use "Add a guardian" to invite Dana, at dana@example.com, and then Sam, at sam@example.com.
4. Under "Two-week pattern", press "Every day" and then "Save pattern". Dana now has Maya every day. A real family might use "Alternate weeks".
5. Nobody can join without an invitation. `stet run` prints each email in its terminal instead of sending it, so look there for three like this one, with a different code in each.

       mail: not sent, to "tess@example.com": "You're invited"
       mail:   "http://127.0.0.1:8080/reset#2c43b9e08f4f1ed85da9c22e722dc2dn"

   Open each link, and set a password. After the last, press "Sign in with it".
6. Sign in as Tess, and press "Write a note". Press "All of Owls", leave the day as tomorrow, and choose "After school". The form shows that Maya will be with Dana. Write "Please pack rain boots." and press "Post".
7. Sign out, from the menu at the top right, and sign in as Dana. The note is under "Tomorrow". Press "Got it" to acknowledge it.
8. Sign in as yourself, and open Maya's page. Under "Who has them", press tomorrow, give it to Sam, and press "Swap". Under Notes, the note now goes to Sam, and is "Not acknowledged".
9. Sign in as Sam. He has the note, marked "Moved to you", with a "Got it" of his own. Dana's list now says that a note about Maya is no longer hers.

Group names that differ only in spaces at their ends, or in how many are between words, are one group. Tabs and no-break spaces count as spaces. Any other difference, even a capital, makes another group, so "Owls" and "owls" each have their own "All of" button.

## What's proved, and what's only tested

Stet proves a claim for every input, while a test tries some. Here a "day" is one part of a day, before school or after.

### The three promises are proved
1. **Every note goes to the adult who has the child on its day, or is flagged to the office.** If nobody has the child then, it goes to no adult. Until it's acknowledged, withdrawn or passed on by the office, it's on the office's follow-up list and its author's. It's flagged there if it has no adult, or if that adult has been taken off the child or is recorded as unable to sign in.
2. **A swap moves the note, and it needs a fresh acknowledgment.** That holds for any change of schedule, unless the note is withdrawn or its day has passed. Only the adult who has a note can acknowledge it, and an old screen is refused, even if the note has since come back to them.
3. **Guardians never see each other's replies.** A guardian's list is exactly the same whatever is in anyone else's threads. Among staff, only the office and the note's author can read someone else's replies to it, and not if they have ever shared a child with one of that child's guardians.

### These are proved too
- A pattern repeats every 14 days, a swap overrides it, and a child is only ever with a current guardian.
- Only the office changes a child or a schedule. Only staff post notes, and only the author or the office edits or withdraws one. No note or reply is deleted.
- A guardian's list has every note that they have yet to acknowledge, and none that isn't theirs. If a note leaves them, the list says so until that day has passed, the note is back or they're taken off the child.
- If a note that the office passed on is withdrawn or given another day, the office is asked to call back, until it has or the old day has passed.
- The reply on a staff list is that note's latest new one, or else its latest, and only goes to staff who may read it.
- An invitation never changes anyone's name.

### These are only tested
- Everything on the page is only tested, and so is who is emailed about what.
- So is saving what staff and guardians typed, under the right name, and giving a note to every child who was chosen.
- So are the order of the lists, and the names and words in the staff's rows of notes.
- So is that no other answer from the server, such as a refusal, gives away a reply or what became of a note, and that each route refuses the wrong roles.
- So are refused invitations, races, restarts, and the conversion of what earlier releases saved.
- The proofs rely on which day is today, on the dates of the next two weeks and on the record of who can sign in, which are only tested too.

src/model.tests plays generated weeks on the server and on a plain model, and compares the lists, threads and emails after each step.

The proofs trust Stet's store and accounts, and know people only by their accounts. They cover the changes that this release makes, and not what an earlier one saved. They say nothing of a panic, or of what timing could give away.

## Limits that a school should know of

- **Staff aren't told when a guardian's email is refused,** even one about a withdrawal. Only the server's log says so.
- **Some calls back aren't asked for.** Rewording a note that was passed on asks for none. Nor does withdrawing or moving a note after someone was phoned with its new day, unless that call was recorded as passing it on.
- **A reply can reach nobody,** if the note's author is disabled and every office and admin account is related to that family.
- **A second account gets round the privacy of replies.** Add a parent who is on the staff as a guardian by their work account. An admin who is a parent could still invite a second office account, so choose admins with care.
- **A teacher who is removed as a guardian still sees that child's notes,** and whom they go to, as every teacher does.
- **Someone who accepts an invitation isn't emailed about the notes that are waiting.** Those stop being flagged as soon as they choose a password.
- **Withdrawing an invitation leaves that person on the child, with their days.** Remove them on the child's page too.
- **A child who has left keeps their notes and guardians,** who are still emailed if one of those notes is edited or moves.
- **"Every day covered" leaves out mornings,** even one that's swapped to nobody.
- **The follow-up list has no pages,** and an unacknowledged note stays until it's withdrawn or passed on. With 10,000 it took 15 seconds to open.

## Working on it

NOTES.md has the rules, and AGENTS.md says where each kind of change goes. Start reading at src/child.stet, which says who has the child, and src/routing.stet, which moves the notes. src/state.stet and src/rules.stet hold every change to the rules, and src/access.stet says who may see what. The page starts in site/src/app.stet.

`stet run --watch` serves the page at http://127.0.0.1:8081, and updates it as you edit. To check a change, run `stet prove --thorough` and `stet test --thorough --scripts`. Run `stet accept` after changing a saved type.

The page uses Stet's look, data tables, dialogs, menus, tabs, toasts, tooltips, comboboxes, avatars and icons. The calendars are grids of its own, since data_table is for rows to sort and filter. It leaves out shortcuts, since no screen has enough commands to need them.

## Putting it online
Stet's pages are experimental, and `stet doc KNOWN.pages` lists their known bugs.

For a hosting service, run `stet release --verify --target x86_64-linux-gnu` and then `stet deploy docker`, which adds a Dockerfile and out/backup. Ship everything in out/, and give it these settings. `stet doc DEPLOY BACKUPS` has the rest.
- HOST=0.0.0.0 serves other machines, and PORT is 8080 by default. HOSTS lists the names that people call it by, separated by commas, such as notes.example.com or a router's nas.lan or nas.fritz.box. The server refuses any other, apart from an address or a local name such as localhost.
- STET_BEHIND_PROXY=https says that a proxy in front of it handles TLS. With no proxy, as on a local network, set it to `none`. Passwords and cookies then travel unencrypted.
- DATA is the folder that it saves in, which has to be on a disk that lasts. After the first start, set DATA_THERE=1, so that it won't start empty if that disk is missing. Back it up with `out/backup --from FOLDER --to NEW_FOLDER`, and never with cp. Do that before an upgrade too, since going back to an earlier release can take a backup.
- ADMIN_EMAIL and ADMIN_PASSWORD add an admin. Use an address that's yours, since its mail can reset the password. If no admin can sign in, a new address adds another.
- SMTP is the mail relay's HOST:PORT, and SMTP_LOGIN is user:password@HOST if it needs a login. MAIL_FROM is the sender's address, and SITE_URL is where a mail's links lead.
