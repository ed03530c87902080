# Messages for Today's Grown-Up

An after-school message board that gives each note to whichever adult has the child on the day that matters.

- **The office** records each child's guardians, two-week pattern and swapped days, and follows up the notes that haven't got through.
- **Teachers** write a note for a date, to one child or a whole group, and see whom it will go to.
- **Guardians** get an email and a daily list, where they acknowledge and reply in private. If a note leaves them, the list says so under the day that they knew.

NOTES.md has the rules and the open questions.

## Starting it

    ADMIN_EMAIL=you@example.com ADMIN_PASSWORD='a long password' stet run --watch

Sign in at http://127.0.0.1:8081. Set the time zone, invite staff under People, and then add children and their guardians. Nobody can join without an invitation, and `stet run` prints each email instead of sending it. It needs Node 22.15 or later.

To check a change, run `stet prove --thorough` and `stet test --thorough --scripts`. Run `stet accept` after changing a saved type.

Start reading at src/child.stet (who has the child), src/routing.stet (moving notes), src/state.stet with src/rules.stet (the rules), and src/access.stet (who may see what). The page starts in site/src/app.stet.

## What's proved

For every change that the server can make:
- A note is addressed to the adult who has the child that day, or to nobody if nobody has. When a schedule changes, so is every note for today or later that hasn't been withdrawn. A past day's notes keep their adult and their words.
- A note that moves or is reworded loses its acknowledgment, and only the adult who has it can give one.
- A note that leaves an adult records the day that they knew, and whether a change of day took it. That record stays as it is until the note comes back to them, and then goes. Telling them from it is only tested.
- Only staff post notes, in their own name. Only its author or the office edits or withdraws one, and only the office marks one as passed on. None is deleted.
- Only the office changes children, guardians, schedules and the school's settings.
- A reply is only added to the thread of the adult who has the note, and is never changed, moved or deleted.

For the functions that decide:
- A pattern repeats every 14 days, a swap comes before it, and a child is only ever with one of their current guardians.
- An acknowledgment from an old screen is refused, even if the note has since come back to that guardian.
- The notes that are fetched for a guardian's list are all addressed to them, and about their own children.
- Only one function can read a saved reply. It gives it to the thread's guardian, and otherwise only to the note's author or the office, and not if the child's record has them as a guardian, past or present.
- A note that hasn't been dealt with has a flagged status, unless its adult is recorded as able to sign in and open it.

The proofs trust Stet's store and accounts.

## What's only tested

- That the right person's request is accepted, and saves what they asked for.
- That no note is missing from a guardian's list or from the office's, and that a note isn't sent again needlessly. src/model.tests compares generated weeks with a plain model.
- That a guardian who has lost a note gets the right line and email, which the model covers too, and can't tell the note's new words, day or adult.
- Working out who had lost a note that the first release saved.
- That a removed guardian stays on the child's record, and that the record of who can sign in follows their account.
- That no answer from the server lets one guardian tell that another has replied.
- Which day it is in the school's time zone, the emails, races, lost replies and restarts.
- Everything on the page.

Admins give out roles, and can demote or disable each other. An admin who is also a parent could invite a second office account and read their family's replies with that, so choose admins with care.

## Parts

The page uses Stet's look, data tables, dialogs, menus, tabs, toasts, tooltips, comboboxes, avatars and icons. The calendars are grids of its own, since data_table is for rows to sort and filter. It leaves out shortcuts, since no screen has enough commands to need them.

## Putting it online
Stet's pages are experimental, and `stet doc KNOWN.pages` lists their known bugs.

For a hosting service, run `stet release --verify --target x86_64-linux-gnu` and then `stet deploy docker`, which adds a Dockerfile and out/backup. Ship everything in out/, and give it these settings. `stet doc DEPLOY BACKUPS` has the rest.
- HOST=0.0.0.0 serves other machines, and PORT is 8080 by default. HOSTS lists the names that people call it by, separated by commas, such as notes.example.com or a router's nas.lan or nas.fritz.box. The server refuses any other, apart from an address or a local name such as localhost.
- STET_BEHIND_PROXY=https says that a proxy in front of it handles TLS. With no proxy, as on a local network, set it to `none`. Passwords and cookies then travel unencrypted.
- DATA is the folder that it saves in, which has to be on a disk that lasts. After the first start, set DATA_THERE=1, so that it won't start empty if that disk is missing. Back it up with `out/backup --from FOLDER --to NEW_FOLDER`, and never with cp. Do that before an upgrade too, since going back to the first release takes a backup.
- ADMIN_EMAIL and ADMIN_PASSWORD add an admin. Use an address that's yours, since its mail can reset the password. If no admin can sign in, a new address adds another.
- SMTP is the mail relay's HOST:PORT, and SMTP_LOGIN is user:password@HOST if it needs a login. MAIL_FROM is the sender's address, and SITE_URL is where a mail's links lead.
