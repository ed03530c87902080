# Notes

## Open questions
There are none.

## Rules that always hold

### Who may see and do what
- **A guardian** sees the notes that are theirs, their own replies with the school's answers, and which parts of which days they have each child. They acknowledge and reply. They aren't told who has the child at other times, or why a day or a morning was swapped. Having one part of a day never lets them read, acknowledge or reply to a note for the other part.
- **A teacher** sees the children, who has them, and every note. They post notes, and they edit, withdraw and answer replies to their own.
- **The office** does that for every note. It also keeps each child's guardians, pattern and swaps, invites guardians, corrects names, disables guardians' and teachers' accounts, and sets the school's name and time zone.
- **An admin** does what the office does, and gives out roles.
- **Staff may be guardians too,** with one account. They see only their own replies about a child if one of that child's guardians is on any child's record with them, which includes their own child. Past guardians count on both records, and it goes no further than that one step. They still read other families' replies as part of their job, and one who works in the office can change their own child's schedule. If they're the only person in the office, replies to their own notes about those children wait until there's another.
- **Anyone else** sees nothing. Nobody joins without an invitation.

### Notes
A note is for before school or after school. Each of those parts counts as a day of its own in every rule here about acknowledgments, lines, emails and "Tell them it's off". So changing only a note's part is a change of day. There are no clock times, and both parts last until their date has passed.

1. An after-school note for today or later is with the adult who has the child that day, and a swap comes before the pattern. A morning note for today or later is with whoever that morning is swapped to, or else with the adult who has the child the night before. A withdrawn note stays where it was.
2. If nobody has the child then, or that adult can't open the note, it's flagged to the office. It never goes to the other part's adult instead.
3. When a swap or a new pattern changes who has the child, the notes for that day and the next morning move in the same step.
4. A note that moves, or whose words, date or part change, needs a fresh acknowledgment. That holds even if it moves back.
5. Only the adult who has a note can acknowledge it, and only as it is now. Nobody can from an old screen. A note that the office passed on is never shown as the guardian's acknowledgment.
6. Once a day has passed, its notes stay with whoever had them.
7. Only staff post notes, in their own name. Only its author or the office changes a note, and none is ever deleted.
8. Every change of day is told to the guardian who had the note, under the old day, even if they keep it. One who loses it learns nothing of its new words, its new adult or anyone's replies.
9. If a guardian has had a note for a coming day that's theirs, their list either has it under that day or says there that it's off.
10. A note is never posted without a child whom its writer chose, by name or by group.

### Replies
11. Guardians never see each other's replies, or the school's answers to them, and can't tell that there are any. Nor does anyone on the staff, for someone with whom they share or have shared a child.
12. A reply never moves with its note, and is never changed or deleted.
13. A reply on a list belongs to that note, and has the name of the guardian who wrote it.
14. Seeing a reply on a list never marks it as read, or acknowledges its note.

### Schedules
15. Only the office changes a child, their guardians or their schedule.
16. A child is only ever with one of their own current guardians.
17. The adult of the pattern or the swap has the child after school and overnight, weekends included. A morning's own swap comes before that, and outlasts new patterns and swaps of days.
18. A new pattern leaves today's morning with whoever had last night. So a new child's first morning is nobody's.

### Invitations
19. An invitation never renames anyone. "Edit name" is the only way to do that.
20. An invitation that's refused, for whatever reason, changes nothing and sends no email.

### Tables
21. A table's search finds each row by the words that it shows.

## Other rules
- Days go by the school's time zone, or by UTC until the office sets one. If a new zone makes yesterday today again, its notes follow the schedule again, and so does the next morning. Its own morning stays with whoever had the night before it.
- A note's day is from today to 366 days ahead. A note or a reply has up to 1,000 characters.
- Until its writer chooses a part, a new note's form has "Before school" for "Please bring", and "After school" for other kinds. Changing a saved note's kind leaves its part alone.
- Enter under "Who it's about" adds the first child who matches, and never posts. While that field holds anything but spaces, Post is refused with "Choose a child from the list, or clear this name.", and all that was entered stays.
- A note for several children is a separate note for each.
- A new pattern applies from today, and leaves swapped days alone.
- A swap covers up to 100 days, or else one morning, from today on. It may be to nobody.
- The office's calendar names a morning's adult wherever that differs from the day's, or is swapped. The list of children goes by the day's adult alone, for "Today's grown-up" and for the days with nobody.
- A change that leaves a day with the same adult doesn't ask them to acknowledge again.
- A removed guardian loses sight of all that child's notes. Their days and mornings go to nobody, and don't come back if they're added again. The past days' notes that they had do.
- An adult can't open a note if they haven't accepted their invitation, are disabled, or have been taken off the child.
- A guardian's list has each day's notes and lines under "Before school" and then "After school", and leaves out an empty part. The greeting names the part if only one is theirs.
- Every list of notes goes by day, "With new replies" included. Within a day, mornings come first, and then notes are in the order posted.
- An unacknowledged morning note is due from the last weekday before its day, so from Friday for a Saturday, a Sunday or a Monday. An after-school note is due on its day.
- When a note's day is changed, its guardian's list says under the old day that the school has moved it. They're emailed a change of plan for that day, whether or not they had acknowledged it.
- When a swap or a new pattern takes a note from its guardian, their list says that it's no longer theirs, under the day that it had then. That line shows only while that day isn't theirs, and there's no email.
- If that day returns to them without the note, they're emailed a change of plan for each such note. That happens each time it returns, even if it's a new time zone that reopens it. While the day is theirs, the line says that a note they had no longer applies to it.
- Each of those lines shows once for each child and day. It lasts until that day has passed or the note is back with them on that same day, whatever else happens to the note. So one note can leave lines under several days.
- Notes, lines, rows and waiting emails that were saved before days had parts count as after school. Those releases didn't save who had last night, so if one of them changed a pattern on the day of the upgrade, that day's morning goes by the new pattern.
- A note saved by the first release only knows its latest day. Whoever had lost it to a swap has their line under that day, and whoever had lost it to a change of day has none.
- A guardian who has lost a note no longer sees its words or their thread, unless it comes back. Staff can still read that thread, but can't answer it.
- A withdrawn note's words are hidden from its guardian. It can't be brought back.
- A note can be acknowledged after its day, by the adult who had the child that day.
- When the office passes a note on, as by phone, they record that, and it leaves their list.
- If a note that was passed on for a day is withdrawn or leaves that day, even after an edit or a swap, the office and its author get a row under "Tell them it's off". There's one for each note and day, earliest first, with all that the office recorded for that day. It has the note's words as they are now, and either "Withdrawn" or the day and part that it's now for. Only the office can mark it as told, which goes in the note's history.
- That row goes when it's marked, when its day has passed, or when the note returns to that day. If the note then leaves again, the row comes back, unless it was marked and nobody has been told about that day since.
- A note that was saved before there were such rows only remembers being passed on since its last edit, and not at all if it was already withdrawn.
- A guardian can't add to a thread that has 50 messages, counting the school's answers, and is told to phone instead. Staff can still answer it.
- Staff are warned by the answer box if its guardian can't sign in. The answer is still saved, for when they can.
- A reply isn't an acknowledgment. It counts as new until staff answer it or mark it as read.
- The Notes table, and each group of the follow-up list but "Tell them it's off", show one reply for each note: the latest that's still new, marked "New", or else the latest of all. The school's answers don't count. It stays when the note moves, or is edited, acknowledged or withdrawn, and an open list keeps up with it.
- Those lists only show a reply to staff who may read it on the note's page. So a teacher gets none on a colleague's note, and staff get none about their own or a co-parent's family, not even one that they wrote. Such a row looks as if nobody had replied.
- On a list, a reply of more than 100 characters is cut to its first 100, followed by "…". The table's search goes by what's shown, so it finds the guardian's name and the word "New" too.
- The Notes table's search also finds a note by its date, as in "Mar 4" or "2027-03-04". Its Day column sorts by date, with mornings first. In the Children table, "Nobody" sorts last.
- A withdrawn note stays under "With new replies" while it has one, and its row says "Withdrawn".
- An unacknowledged note stays on the staff's list until it's withdrawn or passed on, and on its guardian's until it's withdrawn. Any other leaves the guardian's list a week after its day, and is then under "Show older notes".
- A guardian is emailed when a note comes to them or is edited, when the school answers them, and when a note that they have for today or later is withdrawn, acknowledged or not. No email quotes a note or a reply, and none goes to someone who can't sign in.
- An email about a morning has ", before school" after the date in its subject. One about after school names no part.
- An email that's held up isn't sent to someone who has since been taken off the child. One about a change of day, or a day that returned, isn't sent if the note is back with them on that day, or has left them from that same day again.
- On a child's page and under People, an address whose invitation is still there under another name is refused, with "That address is already invited as Grandma Jo." An invitation is there until it's accepted or withdrawn, even if it has expired or is disabled. A name that differs only in capitals or in spaces at its ends is the same name, and keeps its saved spelling.
- Inviting someone again by the same name before they've accepted gives them the staff role that's chosen, even a lower one. Inviting them as a guardian leaves their role as it was.
- No new note can be posted about a child who has left. Their earlier notes stay.
