// The people in most scenes. Olive runs the office, Tess teaches, and Dana and Sam look after Maya.
import calls { Edit, ExportCall, Seen }
import time { Date }
import server/scenarios { Checkpoint, TestClient, checkpoint, wait }
import ../share/day_part { DayPart }
import ./attention
import ./board { Summary }
import ./child { Pattern, alternate_weeks }
import ./children { Profile }
import ./daily { MyNote }
import ./guardians { Contact }
import ./notes { Content }
import ./people { invited }
import ./schedule { Span }

pub data Cast {
  office: TestClient,
  teacher: TestClient,
  dana: TestClient,
  sam: TestClient,
  teacher_id: Text,
  dana_id: Text,
  sam_id: Text,
  maya: Text,
  child_id: Text,  // The child whom the methods are about. It's Maya, unless `about` gave another.
}

// Dana has Maya in the week of March 1, and Sam in the week after.
pub fn Cast.new() -> Cast {
  ((office, _), (teacher, teacher_id)) = (invited("Olive", :office), invited("Tess", :teacher))
  ((dana, dana_id), (sam, sam_id)) = (invited("Dana"), invited("Sam"))
  maya = office.send(Server.children.add("Maya", "Owls"))
  office.send(Server.guardians.add(maya, dana_id, Contact { relation: "Mom", phone: "555-0101" }))
  office.send(Server.guardians.add(maya, sam_id, Contact { relation: "Dad", phone: "555-0102" }))
  the = Cast { office, teacher, dana, sam, teacher_id, dana_id, sam_id, maya, child_id: maya }
  the.set_pattern(alternate_weeks(the.dana_id, the.sam_id))
  the
}

// ## Children

pub fn Cast.about(self, child_id: Text) -> Cast { Cast { ..self, child_id } }

// Adds a child who has no days with anyone, and returns the same cast, about them.
pub fn Cast.add_child(self, name: Str, group: Str = "", guardian_ids: [Text] = []) -> Cast {
  child_id = @office.send(Server.children.add(name, group))
  for id in guardian_ids { @office.send(Server.guardians.add(child_id, id, Contact {})) }
  @about(child_id)
}

// The same, for a child whose first guardian has every day.
pub fn Cast.add_child_living_with(self, name: Str, guardian_ids: [Text]) -> Cast {
  added = @add_child(name, guardian_ids: guardian_ids)
  added.give_every_day_to(guardian_ids[0])
  added
}

fn Cast.change_profile(self, change: fn(Profile) -> Profile) {
  was = @office.send(Server.children.get(@child_id))
  _ = @office.send(Server.children.update(@child_id, Edit.of(was, change(was))))
}

pub fn Cast.change_group(self, group: Str) { @change_profile(was => Profile { ..was, group }) }

pub fn Cast.mark_as_left(self) { @change_profile(was => Profile { ..was, has_left: true }) }

// Gives the child another guardian, who has no days, and returns her client and her id.
pub fn Cast.add_grandma(self) -> (TestClient, Text) {
  (grandma, id) = invited("Grandma")
  @office.send(Server.guardians.add(@child_id, id, Contact {}))
  (grandma, id)
}

// ## Schedules

pub fn Cast.pattern(self) -> Pattern { @office.send(Server.schedule.pattern(@child_id)) }

pub fn Cast.set_pattern(self, pattern: Pattern) {
  _ = @office.send(Server.schedule.set_pattern(@child_id, Edit.of(@pattern(), pattern)))
}

pub fn Cast.give_every_day_to(self, id: Str) { @set_pattern(alternate_weeks(id, id)) }

pub fn Cast.seen_calendar(self) -> Seen<Int> {
  Seen.of(@office.send(Server.schedule.calendar(@child_id, none)).revision)
}

pub fn Cast.swapping(self, date: Date, to: Text?) -> ExportCall<()> {
  Server.schedule.swap(@child_id, @seen_calendar(), Span { first: date, last: date }, to, "")
}

pub fn Cast.swap(self, date: Date, to: Text?) { @office.send(@swapping(date, to)) }

pub fn Cast.undo_swap(self, date: Date) {
  @office.send(Server.schedule.undo_swap(@child_id, @seen_calendar(), Span {
    first: date,
    last: date,
  }))
}

pub fn Cast.swapping_morning(self, date: Date, to: Text?) -> ExportCall<()> {
  Server.schedule.swap_morning(@child_id, @seen_calendar(), date, to, "")
}

pub fn Cast.swap_morning(self, date: Date, to: Text?) { @office.send(@swapping_morning(date, to)) }

pub fn Cast.undoing_morning_swap(self, date: Date) -> ExportCall<()> {
  Server.schedule.undo_morning_swap(@child_id, @seen_calendar(), date)
}

// ## Notes

// Has the teacher post a note about the child, and returns its id.
pub fn Cast.post_for(self, when: DayPart, text: Str) -> Text {
  DayPart { date, part } = when
  @teacher.send(Server.notes.post([@child_id], Content { date, part, kind: :bring, text }))[0]
}

pub fn Cast.post(self, date: Date, text: Str) -> Text {
  @post_for(DayPart { date, part: :after_school }, text)
}

pub fn Cast.content_of(self, id: Str) -> Content { @office.send(Server.board.details(id)).content }

// The call that the note's form would make, if it were opened now and changed in that way.
pub fn Cast.editing(self, id: Str, change: fn(Content) -> Content) -> ExportCall<Content> {
  was = @content_of(id)
  Server.notes.update(id, Edit.of(was, change(was)))
}

pub fn Cast.changing_day(self, id: Str, date: Date) -> ExportCall<Content> {
  @editing(id, was => Content { ..was, date })
}

pub fn Cast.change_day(self, id: Str, date: Date) { _ = @teacher.send(@changing_day(id, date)) }

pub fn Cast.move_to(self, id: Str, when: DayPart) {
  _ = @teacher.send(@editing(id, was => Content { ..was, date: when.date, part: when.part }))
}

pub fn Cast.reword(self, id: Str, text: Str) {
  _ = @teacher.send(@editing(id, was => Content { ..was, text }))
}

pub fn Cast.withdraw(self, id: Str) {
  @teacher.send(Server.notes.withdraw(id, Seen.of(@content_of(id))))
}

pub fn Cast.round_of(self, id: Str) -> Int { @office.send(Server.board.details(id)).summary.round }

pub fn Cast.pass_on(self, id: Str, how: Str) {
  @office.send(Server.attention.pass_on(id, Seen.of(@round_of(id)), how))
}

// ## Lists

pub fn Cast.board(self) -> List<Summary> { @office.send(Server.board.list(none)) }

pub fn Cast.flagged(self) -> List<Summary> { @office.send(Server.attention.list()).flagged }

pub fn notes_of(guardian: TestClient) -> List<MyNote> {
  guardian.send(Server.daily.list(true)).notes
}

// The call that the first note's button would make, on the guardian's screen as it is now.
pub fn acknowledging(guardian: TestClient) -> ExportCall<()> {
  Server.daily.acknowledge(Seen.of(notes_of(guardian)[0].delivery))
}
