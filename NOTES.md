# Notes

A note is for one part of a day, before school or after school. Each part counts as a day of its own in the rules about acknowledgments, departures, emails and calls back, so changing only a note's part is a change of day. There are no clock times, and both parts last until their date has passed.

## Rules that always hold

### Who may see and do what
- **A guardian** sees the notes that are theirs, their own replies with the school's answers, and which parts of which days they have each child. They acknowledge and reply. They aren't told who has the child at other times, or why a day or a morning was swapped. Having one part of a day never lets them read, acknowledge or reply to a note for the other part.
- **A teacher** sees the children, who has them, and every note. They post notes in their own name, and they edit, withdraw and answer replies to their own.
- **The office** does that for every note. Only the office passes a note on, marks a call back as told, or changes a child, their guardians or their schedule. It also invites guardians, corrects names, disables guardians' and teachers' accounts, and sets the school's name and time zone.
- **An admin** does what the office does, and gives out roles. Admins can demote or disable each other.
- **Staff may be guardians too,** with one account. They see only their own replies about a child if one of that child's guardians is on any child's record with them, which includes their own child. Past guardians count on both records, and it goes no further than that one step. They still read other families' replies as part of their job, and one who works in the office can change their own child's schedule.
- **Anyone else** sees nothing. Nobody joins without an invitation.

### Schedules
1. A child is only ever with one of their own current guardians. No child is deleted, and a removed guardian stays on their record as a past one.
2. The pattern's adult has the child after school and overnight, weekends included, unless that day is swapped.
3. A morning is with whoever had the night before, unless that morning is swapped. Its swap outlasts new patterns and swaps of days.
4. A new pattern applies from today, and leaves swapped days alone. Today's morning stays with whoever had last night, so a new child's first morning is nobody's.

### Notes
5. A note for today or later is with the adult who has the child then, and moves in the same step as any change to who that is. A withdrawn note stays where it was, and so does one whose day has passed.
6. If nobody has the child then, or that adult can't open the note, it's flagged to the office. It never goes to the other part's adult instead.
7. A note that moves, even back again, or whose words, kind or day change, needs a fresh acknowledgment. Nothing else asks for one.
8. Only the adult who has a note can acknowledge it, and never from an old screen. Neither a reply nor the office's passing it on counts as their acknowledgment.
9. Every change of day is told to the guardian who had the note, under the old day, even if they keep it. One whom a note has left learns nothing of its new words, its new adult or anyone's replies.
10. If a guardian has had a note for a coming day that's theirs, their list either has it under that day or says there that it's off.
11. A note is never posted without a child whom its writer chose, by name or by group. None is deleted, or given another child or author.

### Replies
12. Guardians never see each other's replies, or the school's answers to them, and can't tell that there are any. Nor does anyone on the staff, for someone with whom they share or have shared a child.
13. A reply never moves with its note, and is never changed or deleted.
14. A reply on a list belongs to that note, and has the name of the guardian who wrote it. Seeing it there never marks it as read, or acknowledges its note.

### Invitations and tables
15. An invitation never renames anyone. "Edit name" is the only way to do that.
16. An invitation that's refused, for whatever reason, changes nothing and sends no email.
17. A table's search finds each row by the words that it shows.

## Other rules

### Days and guardians
- Days go by the school's time zone, or by UTC until the office sets one. If a new zone makes yesterday today again, its notes follow the schedule again, and so does the next morning. Its own morning stays with whoever had the night before it.
- A swap covers up to 100 days, or else one morning, from today on. It may be to nobody.
- The office's calendar names a morning's adult wherever that differs from the day's, or is swapped. The Children table goes by the day's adult alone.
- A removed guardian loses sight of all that child's notes and departures. Their days and mornings go to nobody, and don't come back if they're added again. The past days' notes that they had do.

### Writing a note
- A note's day is from today to 366 days ahead. A note or a reply has up to 1,000 characters.
- A note for several children is a separate note for each. None can be posted about a child who has left.
- On a new note's form, the part follows the kind until the writer chooses one. It's "Before school" for "Please bring", and "After school" for other kinds.
- Enter under "Who it's about" never posts. It adds the first child who matches, or if the field has been emptied and its list is still open, the child who is highlighted.
- While that field holds anything but spaces, Post is refused with "Choose a child from the list, or clear this name.", and all that was entered stays.
- A note can't be edited once its day has passed or it's withdrawn. A withdrawn note can't be brought back, and its words are hidden from its guardian.

### Lists of notes
- Every list goes by day. Within a day, mornings come first, and then notes are in the order posted.
- A guardian's list has each day's notes and departures under "Before school" and "After school", and leaves out an empty part. The greeting names the part if only one is theirs, and there's a row of their next two weeks for each child who hasn't left.
- An unacknowledged note stays on its guardian's list until it's withdrawn, and they can acknowledge it after its day. Any other leaves their list a week after its day, and is then under "Show older notes".
- The follow-up list flags a note whose adult hasn't accepted their invitation, is disabled, or has been taken off the child.
- It lists any other unacknowledged note as due from its day, or for a morning, from the last weekday before. That's Friday for a Saturday, a Sunday or a Monday.
- The Notes table's search also finds a note by its date, as in "Mar 4" or "2027-03-04". In the Children table, "Nobody" sorts last.

### Departures
A departure is a note's leaving a guardian and a day. Their list shows it under that day, once for each child and wording, until the day has passed or the note is back with them on that same day. Nothing else that happens to the note ends it, so one note can have departures under several days.
- After a change of day, it says that the school has moved the note.
- After a swap or a new pattern, it says that the note is no longer theirs. While that day is theirs again without the note, it says that a note they had no longer applies.
- A guardian whom a note has left no longer sees its words or their thread, unless it comes back. Staff can still read that thread, but can't answer it.

### Calls back
- When the office passes a note on, as by phone, they record whom they told, and it leaves the follow-up list.
- If that note is withdrawn or leaves the day that it was passed on for, even after an edit or a swap, the office and its author get a row under "Tell them it's off". There's one for each note and day. It has all that the office recorded for that day, the note's words as they are now, and either "Withdrawn" or the day that it's now for.
- The row goes when its day has passed, when the note returns to that day, or when it's marked as told, which goes in the note's history. If the note leaves again, the row comes back, unless it was marked and nobody has been told about that day since.

### Replies
- A guardian can't add to a thread that has 50 messages, counting the school's answers, and is told to phone instead. Staff can still answer it.
- Staff are warned by the answer box if its guardian can't sign in. The answer is still saved, for when they can.
- A reply is new until staff answer it or mark it as read. Until then its note is under "With new replies", even if it's withdrawn, in which case its row says "Withdrawn".
- If the only person in the office is related to a family, replies to their own notes about it wait until there's another.
- The Notes table, and each group of the follow-up list but "Tell them it's off", show one guardian's reply for each note, whatever has since happened to that note. It's the latest that's still new, marked "New", or else the latest of all. After 100 characters it's cut, with "…". An open list keeps up with it.
- Those lists only show a reply to staff who may read the note's threads. For anyone else the row looks as if nobody had replied, even if they wrote the reply themselves.

### Emails
- A guardian is emailed when a note comes to them or is edited, and when the school answers them.
- They're emailed a change of plan, acknowledged or not, when a note that they have for today or later is withdrawn or given another day. A swap or a new pattern that takes a note away sends them nothing. But each time that its day returns without it, even by a new time zone, they're emailed a change of plan for each such note.
- No email quotes a note or a reply. One about a morning has ", before school" after the date in its subject.
- None goes to someone who can't sign in, or who has been taken off the child while it was held up. One about a departure isn't sent if the note is back with them on that day, or has left them from that same day again.

### Invitations
- On a child's page and under People, an address whose invitation is still there under another name is refused, with "That address is already invited as Grandma Jo." An invitation is there until it's accepted or withdrawn, even if it has expired or is disabled. A name that differs only in capitals or in spaces at its ends is the same name, and keeps its saved spelling.
- Inviting someone again by the same name before they've accepted gives them the staff role that's chosen, even a lower one. Inviting them as a guardian leaves their role as it was.

### What earlier releases saved
- Whatever was saved before days had parts counts as after school, including waiting emails. Those releases didn't save who had last night, so if one of them changed a pattern on the day of the upgrade, that day's morning goes by the new pattern.
- A note saved by the first release only knows its latest day. A departure by a swap is shown under that day, and one by a change of day isn't shown.
- A note that was saved before there were calls back only remembers being passed on since its last edit, and not at all if it was already withdrawn.
