// Plays generated weeks against the real server, and compares it with a plain model of the brief.
// The model has its own idea of days and patterns, and shares no code with the server.
import calls { Edit, Seen }
import random
import server/scenarios { Checkpoint, TestClient, checkpoint, move_clock, wait }
import ../share/day_part { DayPart }
import ./account { signed_in }
import ./attention
import ./board { Summary }
import ./cast { Cast, notes_of }
import ./child { afternoon, alternate_weeks, march, morning }
import ./daily { Delivery }
import ./departures { Wording }
import ./guardians { Contact }
import ./main { play }
import ./people { invited }
import ./replies { Message, SeenThread }
import ./school { set_zone }

with scenarios

// These are days of March. A week ends on the 7th.
type Day = Int where 6 <= it <= 9

type Half = am | pm

data Time { day: Day, half: Half }

fn Time.rank(self) -> Int { 2 * @day + Int(@half) }

fn Time.on_server(self) -> DayPart {
  if @half is :am { morning(@day) } else { afternoon(@day) }
}

fn every_time() -> List<Time> {
  var times = List<Time>()
  for day in 6..=9 {
    times.extend([Time { day, half: :am }, Time { day, half: :pm }])
  }

  times
}

table Adult | title: Str {
  dana      | "Dana"
  sam       | "Sam"
  tess      | "Tess"
  pat       | "Pat"
}

// These two don't work at the school, so no other step needs their accounts.
type Parent = Adult where it is :dana | :sam

// Each child's weeks alternate between two adults, and `first` begins with the earlier week.
table Kid | title: Str | first: Adult | second: Adult {
  maya    | "Maya"     | :dana        | :sam
  ben     | "Ben"      | :sam         | :tess
}

// Tess and Theo teach, and Olive and Pat are in the office. Pat begins as a guardian of Maya's with
// no days.
table Staff | as_guardian: Adult? {
  tess      | :tess
  theo      | none
  olive     | none
  pat       | :pat
}

// The notes that every run opens with, so that several steps meet on the same one.
table Which          | author: Staff | kid: Kid | day: Day | half: Half {
  for_the_8th        | :tess         | :maya    | 8        | :pm
  for_the_6th        | :tess         | :maya    | 6        | :pm
  by_theo            | :theo         | :maya    | 7        | :pm
  about_ben          | :tess         | :ben     | 7        | :pm
  by_olive           | :olive        | :maya    | 8        | :pm
  morning_of_the_8th | :tess         | :maya    | 8        | :am
  morning_of_the_6th | :tess         | :maya    | 6        | :am
}

// Those are posted first, so this is its place among the model's notes.
fn Which.position(self) -> Int { Int(self) }

fn opening() -> List<Step> {
  posts = Which.all.map(it => Step.post(it.author, it.kid, it.day, it.half))
  posts + [:look(:dana), :look(:sam), :look(:tess)]
}

type Step =
  | post(Staff, Kid, Day, Half)
  | change_day(Which, Day)
  | change_part(Which)
  | reword(Which)
  | withdraw(Which)
  | pass_on(Which)
  | mark_told(Staff, Which, Day, Half)
  | swap(Kid, Day, Adult?)
  | undo_swap(Kid, Day)
  | swap_morning(Kid, Day, Adult?)
  | undo_morning_swap(Kid, Day)
  | trade_weeks(Kid)
  | remove_or_add_back(Kid, Adult)
  | disable_or_enable(Parent)
  | change_zone
  | look(Adult)
  | acknowledge_what_was_seen(Adult)
  | everyone_replies(Which)
  | answer_everyone(Staff, Which)
  | mark_all_read(Staff, Which)
  | sleep

type Steps = List<Step> where it.size <= 25

// ## The model

// `is_on_screen` says that its holder has looked at their list since it last came to them.
data ModelNote {
  id: Text,
  author: Staff,
  kid: Kid,
  time: Time,
  holder: Adult?,
  text: Text = "Boots",
  is_on_screen: Bool = false,
  is_acknowledged: Bool = false,
  is_passed_on: Bool = false,
  is_withdrawn: Bool = false,
}

fn ModelNote.is_open(self) -> Bool { not (@is_acknowledged or @is_passed_on or @is_withdrawn) }

// An adult had a note for `time`, and it hasn't come back to them for that time.
data ModelDeparture { adult: Adult, note_id: Text, kid: Kid, time: Time, is_by_change_of_day: Bool }

// The office told someone about a note for `time`, and hasn't told them that it's off.
data Call { note_id: Text, time: Time, how: Text }

data ModelMessage { note_id: Text, thread: Adult, text: Text, is_answer: Bool }

data Model {
  day_in_utc: Int = 6,
  is_a_day_behind: Bool = false,
  guardians: Map<(Kid, Adult), Bool> = Map(),  // This is false for one who has been removed.
  disabled: Set<Adult> = Set(),
  traded: Set<Kid> = Set(),
  weeks: Map<Kid, (Adult?, Adult?)> = Map(),
  swaps: Map<(Kid, Int), Adult?> = Map(),
  morning_swaps: Map<(Kid, Int), Adult?> = Map(),
  nights_gone_by: Map<(Kid, Int), Adult?> = Map(),  // This is written down as each day ends.
  notes: List<ModelNote> = [],
  screens: Map<Adult, List<Delivery>> = Map(),
  ever_had: Set<(Adult, Text, Kid, Time)> = Set(),
  departures: List<ModelDeparture> = [],
  calls: List<Call> = [],
  messages: List<ModelMessage> = [],
  unread: Set<(Text, Adult)> = Set(),
  mails: List<(Adult, Text)> = [],  // The subjects that the latest step should have sent.
}

fn Model.new() -> Model {
  var model = Model {}
  model.guardians[(:maya, :pat)] = true
  for kid in Kid.all {
    for adult in [kid.first, kid.second] { model.guardians[(kid, adult)] = true }
    model.set_weeks(kid)
  }

  model.turn_the_calendar()

  model
}

fn Model.today(self) -> Int {
  if @is_a_day_behind { @day_in_utc - 1 } else { @day_in_utc }
}

// Writes down who had each day that has ended, and forgets any that a time zone has reopened.
fn Model.turn_the_calendar(edit self) {
  today = @today()
  @nights_gone_by.retain((key, _) => key.1 < today)
  for kid in Kid.all {
    for day in 5..today { @nights_gone_by[(kid, day)] = @who_has_night(kid, day) }
  }
}

fn Model.note(self, which: Which) -> ModelNote { @notes[which.position()] }

fn Model.is_guardian(self, kid: Kid, adult: Adult) -> Bool { @guardians.get((kid, adult)) == true }

fn Model.holds(self, adult: Adult, it: ModelNote) -> Bool {
  it.holder == adult and @is_guardian(it.kid, adult)
}

fn Model.can_be_opened(self, it: ModelNote) -> Bool {
  it.holder is some(adult) and @holds(adult, it) and not @disabled.has(adult)
}

fn Model.can_act_on(self, adult: Adult, it: ModelNote) -> Bool {
  it.holder == adult and @can_be_opened(it) and not it.is_withdrawn
}

fn Model.weeks_of(self, kid: Kid) -> (Adult?, Adult?) { @weeks.get(kid) else (none, none) }

// Gives the weeks to their usual adults, or to nobody in place of one who has been removed.
fn Model.set_weeks(edit self, kid: Kid) {
  first: Adult? = if @is_guardian(kid, kid.first) { kid.first } else { none }
  second: Adult? = if @is_guardian(kid, kid.second) { kid.second } else { none }
  @weeks[kid] = if @traded.has(kid) { (second, first) } else { (first, second) }
}

fn Model.remove_guardian(edit self, kid: Kid, adult: Adult) {
  @guardians[(kid, adult)] = false
  (earlier, later) = @weeks_of(kid)
  @weeks[kid] = (other_than(adult, earlier), other_than(adult, later))
  take_away(edit @swaps, kid, adult)
  take_away(edit @morning_swaps, kid, adult)
  take_away(edit @nights_gone_by, kid, adult)
}

fn take_away(edit days: Map<(Kid, Int), Adult?>, kid: Kid, adult: Adult) {
  for key, edit to in days {
    if key.0 == kid { to = other_than(adult, to) }
  }
}

fn other_than(removed: Adult, adult: Adult?) -> Adult? {
  if adult == removed { none } else { adult }
}

fn Model.who_has(self, kid: Kid, time: Time) -> Adult? {
  if time.half is :pm { return @who_has_night(kid, time.day) }
  @morning_swaps.get((kid, time.day)) else @who_has_night(kid, time.day - 1)
}

fn Model.who_has_night(self, kid: Kid, day: Int) -> Adult? {
  if @nights_gone_by.get((kid, day)) is some(had_by) { return had_by }
  if @swaps.get((kid, day)) is some(swapped_to) { return swapped_to }
  (earlier, later) = @weeks_of(kid)
  if day <= 7 { earlier } else { later }
}

fn Model.move_notes(edit self) {
  for i in 0..@notes.size {
    (kid, time) = (@notes[i].kid, @notes[i].time)
    if @can_change(i) and @notes[i].holder != @who_has(kid, time) { @send_again(i, time) }
  }
}

fn Model.can_change(self, i: Int) -> Bool {
  @notes[i].time.day >= @today() and not @notes[i].is_withdrawn
}

fn Model.send_again(edit self, i: Int, time: Time) {
  was = copy @notes[i]
  (kid, holder) = (was.kid, @who_has(was.kid, time))
  @notes[i] = ModelNote { id: was.id, author: was.author, kid, time, holder, text: was.text }
  @mail(holder, "A note about {kid.title} for {time.in_subject()}")
  if holder is some(adult) { _ = @ever_had.add((adult, was.id, kid, time)) }
  @departures.retain(it => it.note_id != was.id or it.adult != holder or it.time != time)
  if was.holder is some(adult) and (adult != holder or time != was.time) {
    is_by_change_of_day = time != was.time
    @departures.push(ModelDeparture {
      adult,
      note_id: was.id,
      kid,
      time: was.time,
      is_by_change_of_day,
    })

    if is_by_change_of_day { @mail_change_of_plan(adult, kid, was.time) }
  }
}

fn Model.mail(edit self, to: Adult?, subject: Text) {
  if to is some(adult) and not @disabled.has(adult) { @mails.push((adult, subject)) }
}

fn Model.mail_change_of_plan(edit self, to: Adult?, kid: Kid, time: Time) {
  @mail(to, "A change of plan for {kid.title} on {time.in_subject()}")
}

fn Time.in_subject(self) -> Text {
  if @half is :am { "{day_name(@day)}, before school" } else { day_name(@day) }
}

// The last weekday before the 6th, 7th and 8th is Friday the 5th.
table due_from(half: Half, day: Day) -> Int {
  :pm | _     => day
  :am | 6..=8 => 5
  :am | 9     => 8
}

table day_name(day: Day) -> Str {
  6 => "Saturday, March 6"
  7 => "Sunday, March 7"
  8 => "Monday, March 8"
  9 => "Tuesday, March 9"
}

// The times under which an adult's list has a departure with that wording about the child.
fn Model.times_with_departure(self, adult: Adult, kid: Kid, wording: Wording) -> List<Time> {
  if not @is_guardian(kid, adult) { return [] }
  theirs =
    @departures.filter(it => it.adult == adult and it.kid == kid and @wording_of(it) == wording)
  every_time().filter(time => time.day >= @today() and theirs.any(it => it.time == time))
}

fn Model.wording_of(self, left: ModelDeparture) -> Wording {
  if left.is_by_change_of_day { return :day_changed }
  if @who_has(left.kid, left.time) == left.adult { :no_longer_applies } else { :no_longer_yours }
}

// The notes that left with a coming day which is that adult's again.
fn Model.returned_without_note(self) -> List<ModelDeparture> {
  @departures.filter(it => it.time.day >= @today() and @wording_of(it) is :no_longer_applies)
}

// What the office recorded about those who still expect the note on a coming day that it isn't for.
fn Model.misinformed(self, about: ModelNote, time: Time) -> List<Text> {
  if time.day < @today() or (about.time == time and not about.is_withdrawn) { return [] }
  @calls.filter(it => it.note_id == about.id and it.time == time).map(it => it.how)
}

fn follows_up(member: Staff, it: ModelNote) -> Bool {
  member is :olive | :pat or it.author == member
}

fn Model.share_a_kid(self, one: Adult, other: Adult) -> Bool {
  Kid.all.any(kid => @guardians.has((kid, one)) and @guardians.has((kid, other)))
}

fn Model.reads_replies(self, member: Staff, it: ModelNote) -> Bool {
  is_family = member.as_guardian is some(adult)
    and Adult.all.any(other => @guardians.has((it.kid, other)) and @share_a_kid(adult, other))
  follows_up(member, it) and not is_family
}

// Each message's text, and whether it's the school's answer.
fn Model.thread(self, note_id: Str, adult: Adult) -> List<(Text, Bool)> {
  @messages
    .filter(it => it.note_id == note_id and it.thread == adult)
    .map(it => (it.text, it.is_answer))
}

// What that member of staff's lists show under a note, and whether it's marked as new.
fn Model.reply_on_lists(self, member: Staff, about: ModelNote) -> (Text, Bool)? {
  if not @reads_replies(member, about) { return none }
  all = @messages.filter(it => it.note_id == about.id and not it.is_answer)
  still_new = all.filter(it => @unread.has((about.id, it.thread)))
  shown = still_new.last() else try all.last()
  whole = "{shown.thread.title}: {shown.text}"
  extra = max(0, shown.text.size - 100)  // Every reply here is in ASCII.
  (if extra == 0 { whole } else { "{whole[..whole.size - extra]}…" }, not still_new.is_empty())
}

// ## The server

data Stage {
  the: Cast,
  theo: TestClient,
  child_ids: Map<Kid, Text> = Map(),
  ids: Map<Adult, Text> = Map(),
  clients: Map<Adult, TestClient> = Map(),
}

fn Stage.new() -> Stage {
  the = Cast()
  var stage = Stage { the, theo: invited("Theo", :teacher).0 }
  stage.join(:dana, the.dana, the.dana_id)
  stage.join(:sam, the.sam, the.sam_id)
  stage.join(:tess, the.teacher, the.teacher_id)
  (pat, pat_id) = invited("Pat", :office)
  stage.join(:pat, pat, pat_id)
  the.office.send(Server.guardians.add(the.maya, pat_id, Contact {}))

  bens_adults = [Kid.ben.first, Kid.ben.second].map(adult => stage.id(adult))
  stage.child_ids[:maya] = the.maya
  stage.child_ids[:ben] = the.add_child("Ben", guardian_ids: bens_adults).child_id
  stage.set_weeks(:ben, (Kid.ben.first, Kid.ben.second))
  stage
}

fn Stage.set_weeks(self, kid: Kid, weeks: (Adult?, Adult?)) {
  adults = alternate_weeks("earlier", "later")
    .map(week => if week == "earlier" { weeks.0 } else { weeks.1 })
  @about(kid).set_pattern(adults.map(day => day.map(adult => @id(adult))))
}

fn Stage.join(edit self, adult: Adult, client: TestClient, id: Text) {
  @clients[adult] = client
  @ids[adult] = id
}

fn Stage.id(self, adult: Adult) -> Text { @ids.get(adult) else panic("they have joined") }

fn Stage.client(self, adult: Adult) -> TestClient {
  @clients.get(adult) else panic("they have joined")
}

fn Stage.staff(self, member: Staff) -> TestClient {
  if member.as_guardian is some(adult) { return @client(adult) }
  if member is :theo { @theo } else { @the.office }
}

// The cast's helpers, for one child, with `author` as the one who writes.
fn Stage.about(self, kid: Kid, author: Staff = :tess) -> Cast {
  child_id = @child_ids.get(kid) else panic("they were added")
  Cast { ..@the.about(child_id), teacher: @staff(author) }
}

fn Stage.author_of(self, written: ModelNote) -> Cast { @about(written.kid, author: written.author) }

// ## Taking a step, in the model and on the server

fn Model.apply(edit self, edit stage: Stage, step: Step) {
  already_returned = @returned_without_note()
  match step {
    :post(author, kid, day, half) => @post(stage, author, kid, Time { day, half })
    :change_day(which, day) => @change_day(stage, which.position(), day)
    :change_part(which) => @change_part(stage, which.position())
    :reword(which) => @reword(stage, which.position())
    :withdraw(which) => @withdraw(stage, which.position())
    :pass_on(which) => @pass_on(stage, which.position())
    :mark_told(member, which, day, half) =>
      @mark_told(stage, member, @note(which), Time { day, half })
    :swap(kid, day, to) => @swap(stage, kid, day, to)
    :undo_swap(kid, day) => @undo_swap(stage, kid, day)
    :swap_morning(kid, day, to) => @swap_morning(stage, kid, day, to)
    :undo_morning_swap(kid, day) => @undo_morning_swap(stage, kid, day)
    :trade_weeks(kid) => @trade_weeks(stage, kid)
    :remove_or_add_back(kid, adult) => @remove_or_add_back(stage, kid, adult)
    :disable_or_enable(adult) => @disable_or_enable(edit stage, adult)
    :change_zone => @change_zone(stage)
    :look(adult) => @look(stage, adult)
    :acknowledge_what_was_seen(adult) => @acknowledge_what_was_seen(stage, adult)
    :everyone_replies(which) => for adult in Adult.all { @reply(stage, adult, @note(which)) }
    :answer_everyone(member, which) => for adult in Adult.all {
      @answer(stage, member, adult, @note(which))
    }
    :mark_all_read(member, which) => for adult in Adult.all {
      @mark_read(stage, member, adult, @note(which))
    }
    :sleep => @sleep()
  }

  @turn_the_calendar()
  @move_notes()
  for left in @returned_without_note() {
    if not already_returned.has(left) { @mail_change_of_plan(left.adult, left.kid, left.time) }
  }
}

fn Model.post(edit self, stage: Stage, author: Staff, kid: Kid, time: Time) {
  the = stage.about(kid, author: author)
  if time.day < @today() {
    expect the.post_for(time.on_server(), "Boots") fails _
    return
  }

  id = the.post_for(time.on_server(), "Boots")
  @notes.push(ModelNote { id, author, kid, time, holder: none })
  @send_again(@notes.size - 1, time)
}

fn Model.change_day(edit self, stage: Stage, i: Int, day: Day) {
  was = copy @notes[i]
  if day < @today() or not @can_change(i) {
    expect stage.author_of(was).change_day(was.id, march(day)) fails _
    return
  }

  stage.author_of(was).change_day(was.id, march(day))
  if day != was.time.day { @send_again(i, Time { day, half: was.time.half }) }
}

fn Model.change_part(edit self, stage: Stage, i: Int) {
  was = copy @notes[i]
  time = Time { day: was.time.day, half: if was.time.half is :am { :pm } else { :am } }
  if not @can_change(i) {
    expect stage.author_of(was).move_to(was.id, time.on_server()) fails e and e.kind is :invalid
    return
  }

  stage.author_of(was).move_to(was.id, time.on_server())
  @send_again(i, time)
}

fn Model.reword(edit self, stage: Stage, i: Int) {
  if not @can_change(i) { return }
  @notes[i].text += "!"
  stage.author_of(@notes[i]).reword(@notes[i].id, @notes[i].text)
  @send_again(i, copy @notes[i].time)
}

fn Model.withdraw(edit self, stage: Stage, i: Int) {
  was = copy @notes[i]
  stage.author_of(was).withdraw(was.id)
  if @can_change(i) { @mail_change_of_plan(was.holder, was.kid, was.time) }
  @notes[i].is_withdrawn = true
}

fn Model.pass_on(edit self, stage: Stage, i: Int) {
  was = copy @notes[i]
  how = "Phoned in round {stage.the.round_of(was.id)}"
  if not was.is_open() {
    expect stage.the.pass_on(was.id, how) fails e and e.kind is :invalid
    return
  }

  stage.the.pass_on(was.id, how)
  @notes[i].is_passed_on = true
  @calls.push(Call { note_id: was.id, time: was.time, how })
}

fn Model.mark_told(edit self, stage: Stage, member: Staff, about: ModelNote, time: Time) {
  round = stage.the.round_of(about.id)
  marking = Server.attention.mark_told(about.id, Seen.of(round), time.on_server())
  if member is :tess | :theo {
    expect stage.staff(member).send(marking) fails e and e.kind is :forbidden
  } else if @misinformed(about, time).is_empty() {
    expect stage.staff(member).send(marking) fails e and e.kind is :invalid
  } else {
    stage.staff(member).send(marking)
    @calls.retain(it => it.note_id != about.id or it.time != time)
  }
}

fn Model.may_swap(self, kid: Kid, day: Day, to: Adult?) -> Bool {
  day >= @today() and if to is some(adult) { @is_guardian(kid, adult) } else { true }
}

fn Model.swap(edit self, stage: Stage, kid: Kid, day: Day, to: Adult?) {
  (the, to_id) = (stage.about(kid), to.map(adult => stage.id(adult)))
  if not @may_swap(kid, day, to) {
    expect the.swap(march(day), to_id) fails e and e.kind is :invalid
    return
  }

  the.swap(march(day), to_id)
  @swaps[(kid, day)] = to
}

fn Model.undo_swap(edit self, stage: Stage, kid: Kid, day: Day) {
  if day < @today() {
    expect stage.about(kid).undo_swap(march(day)) fails e and e.kind is :invalid
    return
  }

  stage.about(kid).undo_swap(march(day))
  _ = @swaps.swap_remove((kid, day))
}

fn Model.swap_morning(edit self, stage: Stage, kid: Kid, day: Day, to: Adult?) {
  (the, to_id) = (stage.about(kid), to.map(adult => stage.id(adult)))
  if not @may_swap(kid, day, to) {
    expect the.swap_morning(march(day), to_id) fails e and e.kind is :invalid
    return
  }

  the.swap_morning(march(day), to_id)
  @morning_swaps[(kid, day)] = to
}

fn Model.undo_morning_swap(edit self, stage: Stage, kid: Kid, day: Day) {
  undoing = stage.about(kid).undoing_morning_swap(march(day))
  if day < @today() {
    expect stage.the.office.send(undoing) fails e and e.kind is :invalid
    return
  }

  stage.the.office.send(undoing)
  _ = @morning_swaps.swap_remove((kid, day))
}

fn Model.trade_weeks(edit self, stage: Stage, kid: Kid) {
  if @traded.has(kid) { _ = @traded.swap_remove(kid) } else { _ = @traded.add(kid) }
  @set_weeks(kid)
  stage.set_weeks(kid, @weeks_of(kid))
}

fn Model.remove_or_add_back(edit self, stage: Stage, kid: Kid, adult: Adult) {
  the = stage.about(kid)
  if @is_guardian(kid, adult) {
    the.office.send(Server.guardians.remove(the.child_id, stage.id(adult)))
    @remove_guardian(kid, adult)
  } else {
    the.office.send(Server.guardians.add(the.child_id, stage.id(adult), Contact {}))
    @guardians[(kid, adult)] = true
  }
}

fn Model.disable_or_enable(edit self, edit stage: Stage, adult: Adult) {
  was_disabled = @disabled.has(adult)
  stage.the.office.send(Server.people.set_disabled(stage.id(adult), not was_disabled))
  if was_disabled {
    stage.clients[adult] = signed_in(adult.title)
    _ = @disabled.swap_remove(adult)
  } else {
    _ = @disabled.add(adult)
  }
}

// Every run is played between 09:00 and 11:00 UTC, when it's still yesterday in Pago Pago.
fn Model.change_zone(edit self, stage: Stage) {
  @is_a_day_behind = not @is_a_day_behind
  set_zone(stage.the.office, if @is_a_day_behind { "Pacific/Pago_Pago" } else { "Europe/London" })
}

fn Model.sleep(edit self) {
  if @day_in_utc == 9 { return }
  move_clock(24h)
  @day_in_utc += 1
}

fn Model.look(edit self, stage: Stage, adult: Adult) {
  if @disabled.has(adult) { return }
  @screens[adult] = notes_of(stage.client(adult)).map(it => it.delivery)
  for i in 0..@notes.size {
    if @notes[i].holder == adult { @notes[i].is_on_screen = @holds(adult, @notes[i]) }
  }
}

fn Model.acknowledge_what_was_seen(edit self, stage: Stage, adult: Adult) {
  for seen in @screens.get(adult) else [] {
    _ = stage.client(adult).post_call(Server.daily.acknowledge(Seen.of(seen)))
  }

  for i in 0..@notes.size {
    if @can_act_on(adult, @notes[i]) and @notes[i].is_on_screen { @notes[i].is_acknowledged = true }
  }
}

fn Model.reply(edit self, stage: Stage, adult: Adult, about: ModelNote) {
  text = "Reply {@messages.size}".pad_end([0, 100, 101][@messages.size % 3], '.')
  replying = Server.replies.send(about.id, text)
  if not @can_act_on(adult, about) {
    expect stage.client(adult).send(replying) fails e
      and e.kind is :not_found | :forbidden | :invalid | :signed_out
    return
  }

  stage.client(adult).send(replying)
  @messages.push(ModelMessage { note_id: about.id, thread: adult, text, is_answer: false })
  _ = @unread.add((about.id, adult))
}

fn Model.seen_thread(self, stage: Stage, adult: Adult, note_id: Str) -> SeenThread {
  SeenThread { note_id, guardian_id: stage.id(adult), message_count: @thread(note_id, adult).size }
}

fn Model.answer(edit self, stage: Stage, member: Staff, adult: Adult, about: ModelNote) {
  text = "Answer {@messages.size}"
  answering = Server.replies.answer(@seen_thread(stage, adult, about.id), text)
  if not @reads_replies(member, about) {
    expect stage.staff(member).send(answering) fails e and e.kind is :forbidden
  } else if not @holds(adult, about) {
    expect stage.staff(member).send(answering) fails e and e.kind is :invalid
  } else {
    stage.staff(member).send(answering)
    @messages.push(ModelMessage { note_id: about.id, thread: adult, text, is_answer: true })
    _ = @unread.swap_remove((about.id, adult))
    @mail(adult, "An answer to your reply about {about.kid.title}")
  }
}

fn Model.mark_read(edit self, stage: Stage, member: Staff, adult: Adult, about: ModelNote) {
  marking = Server.replies.mark_read(@seen_thread(stage, adult, about.id))
  if @reads_replies(member, about) {
    stage.staff(member).send(marking)
    _ = @unread.swap_remove((about.id, adult))
  } else {
    expect stage.staff(member).send(marking) fails e and e.kind is :forbidden
  }
}

// ## Comparing them

fn as_thread(shown: [Message]) -> List<(Text, Bool)> {
  shown.map(it => (it.text, not it.is_from_guardian))
}

fn Model.check_list(self, stage: Stage, adult: Adult) {
  if @disabled.has(adult) {
    expect stage.client(adult).send(Server.daily.list(false)) fails e and e.kind is :signed_out
    return
  }

  listed = stage.client(adult).send(Server.daily.list(false))
  expect listed.today == march(@today())
  expected = @notes.filter(it => @holds(adult, it)).sorted_by(it => it.time.rank())
  expect listed.notes.map(it => (it.delivery.note_id, it.child, it.when, it.is_acknowledged))
    == expected.map(it => (it.id, Text(it.kid.title), it.time.on_server(), it.is_acknowledged))
  expect listed.notes.map(it => as_thread(it.messages)) == expected.map(it => @thread(it.id, adult))

  for mine in listed.children {
    kid = Kid.all.first_where(it => it.title == mine.name) else panic("there are no others")
    for time in every_time().filter(it => it.day >= @today()) {
      expect mine.parts.has(time.on_server()) == (@who_has(kid, time) == adult)
    }
  }

  // Whatever the rules for departures are, a note never just vanishes from a day that's theirs.
  for (had_by, id, kid, time) in @ever_had {
    if had_by != adult or time.day < @today() or @who_has(kid, time) != adult { continue }
    expect listed.notes.any(it => it.delivery.note_id == id and it.when == time.on_server())
      or listed.departures.any(it => it.child == kid.title and it.when == time.on_server())
  }

  // An adult whom a note has left is told about each day that they had it for, and about no other.
  for kid in Kid.all {
    for wording in Wording.all {
      shown = listed.departures.filter(it => it.child == kid.title and it.wording == wording)
      expect shown.map(it => it.when)
        == @times_with_departure(adult, kid, wording).map(time => time.on_server())
    }
  }
}

fn ids_in(listed: [Summary]) -> List<Text> { listed.map(it => it.id) }

fn Model.check_follow_up(self, stage: Stage, member: Staff) {
  open =
    @notes.filter(it => follows_up(member, it) and it.is_open()).sorted_by(it => it.time.rank())
  waiting = open.filter(it => @can_be_opened(it))
  listed = stage.staff(member).send(Server.attention.list())
  expect ids_in(listed.flagged) == open.filter(it => not @can_be_opened(it)).map(it => it.id)
  expect ids_in(listed.due)
    == waiting.filter(it => due_from(it.time.half, it.time.day) <= @today()).map(it => it.id)
  expect ids_in(listed.coming)
    == waiting.filter(it => due_from(it.time.half, it.time.day) > @today()).map(it => it.id)

  var call_backs = List<(Text, DayPart, DayPart?)>()
  for time in every_time() {
    for about in @notes.filter(it => follows_up(member, it)) {
      told = @misinformed(about, time)
      if not told.is_empty() {
        now_for: DayPart? = if about.is_withdrawn { none } else { about.time.on_server() }
        call_backs.push(
          ("{about.id} {about.kid.title} {about.text} {told.join(", ")}", time.on_server(), now_for)
        )
      }
    }
  }

  expect listed.call_backs.map(
    it => ("{it.note_id} {it.child} {it.text} {it.told.join(", ")}", it.when, it.now_for)
  ) == call_backs

  replied = @notes
    .filter(it => Adult.all.any(adult => @unread.has((it.id, adult))))
    .sorted_by(it => it.time.rank())
  expect ids_in(listed.replied) == replied.filter(it => @reads_replies(member, it)).map(it => it.id)
  @check_replies(member, listed.flagged + listed.due + listed.coming + listed.replied)
}

fn Model.check_replies(self, member: Staff, rows: [Summary]) {
  for row in rows {
    about = @notes.first_where(it => it.id == row.id) else panic("there are no others")
    expect row.reply.map(it => (it.line, it.mark is some(:new))) == @reply_on_lists(member, about)
  }
}

fn Model.check_threads(self, stage: Stage, member: Staff, about: ModelNote) {
  shown = stage.staff(member).send(Server.replies.threads(about.id))
  expect (shown is not none) == @reads_replies(member, about)
  threads = shown else return

  adults = Adult.all.filter(adult => not @thread(about.id, adult).is_empty())
  expect threads.map(it => it.guardian).sorted() == adults.map(it => Text(it.title)).sorted()
  for adult in adults {
    expect threads
        .filter(it => it.guardian_id == stage.id(adult))
        .map(it => (as_thread(it.messages), it.is_unread, it.may_answer))
      == [(@thread(about.id, adult), @unread.has((about.id, adult)), @holds(adult, about))]
  }
}

fn Model.status_of(self, it: ModelNote) -> Str {
  if it.is_withdrawn { return "withdrawn" }
  if it.is_acknowledged { return "acknowledged" }
  if it.is_passed_on { return "passed_on" }
  if it.holder is none { return "nobody" }
  if @can_be_opened(it) { "waiting" } else { "unreachable" }
}

fn Model.check_board(self, stage: Stage, member: Staff) {
  listed = stage.staff(member).send(Server.board.list(march(1)))
  expect listed.map(it => "{it.id} {it.text} {it.recipient} {it.status.name}")
    == @notes
      .sorted_by(it => it.time.rank())
      .map(it => "{it.id} {it.text} {it.holder?.title else ""} {@status_of(it)}")
  @check_replies(member, listed)
}

fn Model.check_mail(self, adult: Adult, since: Checkpoint) {
  sent = since.outgoing_calls("MAIL {adult.title}@example.com").map(call => call.header("subject"))
  expect sent.sorted() == @mails.filter(it => it.0 == adult).map(it => it.1).sorted()
}

fn compare(steps: List<Step>) {
  var stage = Stage(), model = Model()
  move_clock(24h * 5)
  for step in opening() + steps {
    since = checkpoint()
    model.mails.clear()
    model.apply(edit stage, step)
    replied = model.notes.filter(it => model.messages.any(message => message.note_id == it.id))
    for member in Staff.all {
      model.check_board(stage, member)
      model.check_follow_up(stage, member)
      for about in replied { model.check_threads(stage, member, about) }
    }

    for adult in Adult.all { model.check_list(stage, adult) }
    wait(20s)
    for adult in Adult.all { model.check_mail(adult, since) }
  }
}

test "every list and email matches the model" (steps: Steps) {
  set_time_limit(5m)
  play(() => compare(steps))
}

// Compares them for each of that many shuffles of the steps, and always finishes with `ending`.
fn compare_shuffled(steps: List<Step>, orders: Int, ending: List<Step> = []) {
  var shuffled = steps, rng = random.new(each(1..=orders))
  rng.shuffle(edit shuffled)
  play(() => compare(shuffled + ending))
}

fn afternoon_notes() -> List<Which> { Which.all.filter(it => it.half is :pm) }

fn every_step(kid: Kid) -> List<Step> {
  var steps: List<Step> = [:trade_weeks(kid), :sleep]
  for day in 6..=9 {
    steps.extend([:post(:tess, kid, day, :pm), :undo_swap(kid, day), :swap(kid, day, none)])
    for adult in [kid.first, kid.second] {
      steps.extend([:swap(kid, day, adult), :look(adult), :acknowledge_what_was_seen(adult)])
    }
  }

  steps
}

// Generated lists are mostly short, and it takes a long one for a note to move away and back.
test "the server matches the model when every step is taken twice, in a shuffled order" {
  set_time_limit(5m)
  compare_shuffled(every_step(:maya) + every_step(:maya), orders: 4)
}

// Here no day passes until the end, so the note is still coming at each step.
test "the server matches the model when one note keeps changing its day among swaps" {
  set_time_limit(5m)
  var steps: List<Step> = [:trade_weeks(:maya), :reword(:for_the_6th)]
  for day in 6..=9 {
    steps.extend([
      :change_day(:for_the_8th, day),
      :undo_swap(:maya, day),
      :swap(:maya, day, none),
      :change_day(:for_the_6th, day),
    ])
    for adult in [Adult.dana, :sam] {
      steps.extend([:swap(:maya, day, adult), :change_day(:for_the_6th, day)])
    }
  }

  compare_shuffled(steps, orders: 4, ending: [
    :withdraw(:for_the_8th), :change_day(:for_the_6th, 6), :sleep, :sleep, :sleep,
  ])
}

test "the server matches the model whichever two things happen to a note before it's withdrawn" {
  set_time_limit(5m)
  steps: List<Step> = [
    :reword(:for_the_6th), :change_day(:for_the_6th, 7), :change_day(:for_the_6th, 8),
    :swap(:maya, 6, :sam), :undo_swap(:maya, 6),
  ]

  (first, second) = (each(steps), each(steps))
  before = each<Step>(:acknowledge_what_was_seen(:dana), :look(:dana))
  play(() => compare([before, first, second, :withdraw(:for_the_6th)]))
}

test "the server matches the model however a day leaves and returns, whatever befalls its note" {
  set_time_limit(5m)
  away_and_back = each<(List<Step>, List<Step>)>(
    ([:swap(:maya, 6, :sam)], [:undo_swap(:maya, 6)]),
    ([:swap(:maya, 6, none)], [:swap(:maya, 6, :dana)]),
    ([:trade_weeks(:maya)], [:trade_weeks(:maya)]),
    (
      [:remove_or_add_back(:maya, :dana)],
      [:remove_or_add_back(:maya, :dana), :swap(:maya, 6, :dana)],
    ),
    ([:trade_weeks(:maya)], [:sleep, :trade_weeks(:maya), :change_zone]),
  )
  between = each<Step>(
    :withdraw(:for_the_6th),
    :change_day(:for_the_6th, 7),
    :change_day(:for_the_6th, 9),
    :reword(:for_the_6th),
  )
  play(() => compare(away_and_back.0 + [between] + away_and_back.1))
}

test "the server matches the model when two children's schedules change, and notes are passed on" {
  set_time_limit(5m)
  var steps = every_step(:maya) + every_step(:ben)
  for which in afternoon_notes() {
    steps.extend([:pass_on(which), :pass_on(which), :reword(which), :change_day(which, 9)])
  }

  compare_shuffled(steps, orders: 4)
}

test "the server matches the model when passed-on notes keep leaving their days and returning" {
  set_time_limit(5m)
  var steps: List<Step> = [:withdraw(:for_the_8th), :sleep, :change_zone]
  for which in [Which.for_the_8th, :by_theo] {
    for day in 7..=9 {
      steps.extend([
        :change_day(which, day),
        :change_day(which, day),
        :pass_on(which),
        :pass_on(which),
      ])
      steps.extend([:swap(:maya, day, none), :reword(which)])
      steps.extend([:mark_told(:olive, which, day, :pm), :mark_told(:theo, which, day, :pm)])
    }
  }

  compare_shuffled(steps, orders: 4, ending: [
    :withdraw(:by_theo), :mark_told(:pat, :by_theo, 9, :pm), :sleep, :sleep,
  ])
}

test "the server matches the model when guardians come and go, and the time zone changes" {
  set_time_limit(5m)
  var steps = every_step(:maya)
  for i, which in afternoon_notes() {
    steps.extend([:change_zone, :change_day(which, 8), :trade_weeks(Kid.all[i % 2])])
  }

  for kid in Kid.all {
    for adult in [kid.first, kid.second] {
      steps.extend([:remove_or_add_back(kid, adult), :remove_or_add_back(kid, adult)])
    }
  }

  for _ in 0..2 {
    steps.extend([:disable_or_enable(:dana), :disable_or_enable(:sam)])
  }

  compare_shuffled(steps, orders: 6)
}

test "the server matches the model when replied-to notes move among guardians who are staff" {
  set_time_limit(5m)
  var steps: List<Step> = [:sleep, :withdraw(:by_theo)]
  for which in [Which.for_the_8th, :by_theo, :about_ben, :by_olive] {
    for member in Staff.all {
      steps.extend([:everyone_replies(which), :everyone_replies(which)])
      steps.extend([:answer_everyone(member, which), :mark_all_read(member, which)])
    }
  }

  for adult in Adult.all {
    steps.extend([:swap(:maya, 8, adult), :swap(:maya, 8, adult), :swap(:ben, 7, adult)])
    steps.extend([:look(adult), :acknowledge_what_was_seen(adult), :everyone_replies(:by_theo)])
  }

  for kid in Kid.all {
    steps.extend([:remove_or_add_back(kid, :tess), :remove_or_add_back(kid, :pat)])
  }

  compare_shuffled(steps, orders: 6)
}

test "the server matches the model when two guardians take turns to reply and be answered" {
  set_time_limit(5m)
  var steps = List<Step>()
  for _ in 0..4 {
    for adult in [Adult.dana, :sam] {
      steps.extend([
        :swap(:maya, 8, adult),
        :everyone_replies(:by_olive),
        :answer_everyone(:olive, :by_olive),
      ])
    }
  }

  steps.extend([
    :mark_all_read(:olive, :by_olive), :reword(:by_olive), :everyone_replies(:by_olive),
    :everyone_replies(:by_olive),
  ])
  compare_shuffled(steps, orders: 4, ending: [
    :withdraw(:by_olive), :mark_all_read(:olive, :by_olive),
  ])
}

// ## Mornings

fn every_morning_step() -> List<Step> {
  var steps: List<Step> = [:trade_weeks(:maya), :trade_weeks(:maya), :sleep]
  for day in 6..=9 {
    steps.extend([
      :post(:tess, :maya, day, :am),
      :undo_morning_swap(:maya, day),
      :undo_swap(:maya, day),
    ])
    for to in [some(Adult.dana), :sam, none] {
      steps.extend([:swap_morning(:maya, day, to), :swap(:maya, day, to)])
    }
  }

  for adult in [Adult.dana, :sam] {
    steps.extend([:look(adult), :acknowledge_what_was_seen(adult)])
  }

  steps
}

test "the server matches the model when mornings are swapped too, and guardians come and go" {
  set_time_limit(5m)
  var steps = every_morning_step()
  for adult in [Adult.dana, :sam] {
    steps.extend([:remove_or_add_back(:maya, adult), :remove_or_add_back(:maya, adult)])
    steps.extend([:change_zone, :trade_weeks(:maya)])
  }

  compare_shuffled(steps, orders: 6)
}

test "the server matches the model when notes change their part, are passed on and get replies" {
  set_time_limit(5m)
  var steps = every_morning_step()
  for which in [Which.for_the_8th, :morning_of_the_8th, :morning_of_the_6th] {
    steps.extend([
      :change_part(which),
      :change_part(which),
      :change_day(which, 8),
      :everyone_replies(which),
    ])
    steps.extend([:pass_on(which), :pass_on(which), :mark_told(:olive, which, 8, :am)])
  }

  compare_shuffled(steps, orders: 4, ending: [
    :withdraw(:morning_of_the_8th),
    :mark_told(:pat, :morning_of_the_8th, 8, :pm),
  ])
}

test "the server matches the model for new patterns, midnights and time zones in any order" {
  set_time_limit(5m)
  steps: List<Step> = [:trade_weeks(:maya), :sleep, :change_zone]
  chosen: List<Step> = [each(steps), each(steps), each(steps)]
  play(
    () => compare(
      [:post(:tess, :maya, 7, :am), :trade_weeks(:maya)] + chosen + [:trade_weeks(:maya)]
    )
  )
}
