// Plays generated weeks against the real server, and compares it with a plain model of the brief.
// The model has its own idea of days and patterns, and shares no code with the server.
import calls { Seen }
import random
import server/scenarios { TestClient, move_clock }
import ./board
import ./cast { Cast, notes_of }
import ./child { alternate_weeks, march }
import ./daily { Delivery }
import ./main { play }
import ./schedule { Span }

// These are days of March. A week ends on the 7th.
type Day = Int where 6 <= it <= 9
type Adult = dana | sam

type Step =
  | post(Day)
  | swap(Day, Adult?)
  | undo_swap(Day)
  | trade_weeks
  | look(Adult)
  | acknowledge_what_was_seen(Adult)
  | sleep

type Steps = List<Step> where it.size <= 25

// `is_on_screen` says that its holder has looked at their list since it last came to them.
data ModelNote {
  id: Text,
  day: Day,
  holder: Adult?,
  is_on_screen: Bool = false,
  is_acknowledged: Bool = false,
}

data Model {
  today: Day = 6,
  dana_goes_first: Bool = true,
  swaps: Map<Int, Adult?> = Map(),
  notes: List<ModelNote> = [],
  screens: Map<Adult, List<Delivery>> = Map(),
}

fn Model.who_has(self, day: Day) -> Adult? {
  if @swaps.get(day) is some(swapped_to) { return swapped_to }
  if (day <= 7) == @dana_goes_first { :dana } else { :sam }
}

fn Model.move_notes(edit self) {
  for i in 0..@notes.size {
    ModelNote { id, day, holder, .. } = copy @notes[i]
    if day >= @today and holder != @who_has(day) {
      @notes[i] = ModelNote { id, day, holder: @who_has(day) }
    }
  }
}

fn client(the: Cast, adult: Adult) -> TestClient {
  if adult is :dana { the.dana } else { the.sam }
}

fn id_of(the: Cast, adult: Adult) -> Text {
  if adult is :dana { the.dana_id } else { the.sam_id }
}

// Takes the step in the model and on the server.
fn Model.apply(edit self, the: Cast, step: Step) {
  match step {
    :post(day) if day < @today => expect the.post(march(day), "Boots") fails _
    :post(day) =>
      @notes.push(ModelNote { id: the.post(march(day), "Boots"), day, holder: @who_has(day) })
    :swap(day, _) | :undo_swap(day) if day < @today => expect the.swap(march(day), none) fails _
    :swap(day, to) => {
      the.swap(march(day), to.map(adult => id_of(the, adult)))
      @swaps[day] = to
    }
    :undo_swap(day) => {
      span = Span { first: march(day), last: march(day) }
      the.office.send(Server.schedule.undo_swap(the.maya, the.seen_calendar(), span))
      _ = @swaps.swap_remove(day)
    }
    :trade_weeks => {
      @dana_goes_first = not @dana_goes_first
      (first, second) = if @dana_goes_first {
        (the.dana_id, the.sam_id)
      } else {
        (the.sam_id, the.dana_id)
      }

      the.set_pattern(alternate_weeks(first, second))
    }
    :look(adult) => {
      @screens[adult] = notes_of(client(the, adult)).map(it => it.delivery)
      for edit it in @notes {
        if it.holder == adult { it.is_on_screen = true }
      }
    }
    :acknowledge_what_was_seen(adult) => {
      for seen in @screens.get(adult) else [] {
        _ = client(the, adult).post_call(Server.daily.acknowledge(Seen.of(seen)))
      }

      for edit it in @notes {
        if it.holder == adult and it.is_on_screen { it.is_acknowledged = true }
      }
    }
    :sleep => if @today < 9 {
      move_clock(24h)
      @today += 1
    }
  }

  @move_notes()
}

fn Model.check(self, the: Cast) {
  for adult in Adult.all {
    expected = @notes.filter(it => it.holder == adult).sorted_by(it => it.day)
    expect notes_of(client(the, adult)).map(it => (it.delivery.note_id, it.is_acknowledged))
      == expected.map(it => (it.id, it.is_acknowledged))
  }

  flagged = the.office.send(Server.board.list(march(1))).filter(it => it.status is :nobody)
  expect flagged.map(it => it.id).sorted()
    == @notes.filter(it => it.holder is none).map(it => it.id)
}

fn compare(steps: List<Step>) {
  the = Cast()
  move_clock(24h * 5)
  var model = Model {}
  opening: List<Step> = [:post(8), :post(6), :post(7), :look(:dana), :look(:sam)]
  for step in opening + steps {
    model.apply(the, step)
    model.check(the)
  }
}

test "each guardian's list and the office's flags match the model" (steps: Steps) with scenarios {
  set_time_limit(5m)
  play(() => compare(steps))
}

fn every_step() -> List<Step> {
  var steps: List<Step> = [:trade_weeks, :sleep]
  for day in 6..=9 {
    steps.extend([:post(day), :undo_swap(day), :swap(day, none)])
    for adult in Adult.all {
      steps.extend([:swap(day, adult), :look(adult), :acknowledge_what_was_seen(adult)])
    }
  }

  steps
}

// Generated lists are mostly short, and it takes a long one for a note to move away and back.
test "they still match when every step is taken twice, in a shuffled order" with scenarios {
  set_time_limit(5m)
  var steps = every_step() + every_step(), rng = random.new(each(1, 2, 3, 4))
  rng.shuffle(edit steps)
  play(() => compare(steps))
}
