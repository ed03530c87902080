// What a guardian's list says when a note has left them. A note records each of its departures, and
// this has the ones that are still to be shown.
import json { Json }
import time { Date }
import server/backend { User }
import ../share/day_part { DayPart }
import ./access
import ./note { Note }
import ./state { State }

// A note that went with a swap is no longer theirs, or if that part of the day has since returned
// without it, no longer applies.
pub type Wording = day_changed | no_longer_yours | no_longer_applies

pub Wording is Json { day_changed as "moved" }  // Pages that are already open know it by that name.

// All that a guardian may know of a note that has left them, since it may have been reworded or
// given another day. `when` is a part of a day that they had it for.
pub data MyDeparture { child_id: Text, child: Text, when: DayPart, wording: Wording }

pub fn list(db: State, user: User, today: Date) -> List<MyDeparture> {
  // Each is from a note's record of leaving this guardian, and has nothing of what it says now.
  claim every mine in result {
    any id: Text {
      db.notes.row(id) is some(saved) and is_to_be_shown(db, user, today, saved, mine)
    }
  }

  // None is missing.
  claim every id: Text {
    every mine: MyDeparture {
      if db.notes.row(id) is some(saved) and is_to_be_shown(db, user, today, saved, mine) {
        result.has(mine)
      }
    }
  }

  // So a part of a day that's theirs says that it's off, for each note that has left it.
  claim every id: Text {
    every when: DayPart {
      if db.notes.row(id) is some(saved)
          and has_left_their_day(db, user, saved, when)
          and when.date >= today {
        says_it_is_off(result, saved.child_id, when)
      }
    }
  }

  departed = db.notes_with_departures_from(today)
  found = departed.flat_map(((_, saved)) => of_note(db, user, today, saved))
  prove every row in departed {
    every when: DayPart {
      if has_left_their_day(db, user, row.1, when) and when.date >= today {
        says_it_is_off(found, row.1.child_id, when)
      }
    }
  }

  prove every row in departed {
    every mine: MyDeparture {
      if is_to_be_shown(db, user, today, row.1, mine) { found.has(mine) }
    }
  }

  each_once = Set.of(found).keys()
  prove every mine in found { each_once.has(mine) }
  prove every mine in each_once { found.has(mine) }

  // The index's order would hint at where each note went next.
  each_once.sorted_by(it => (it.when.order(), it.child_id[..], Int(it.wording)))
}

fn of_note(db: State, user: User, today: Date, saved: Note) -> List<MyDeparture> {
  claim every mine: MyDeparture {
    result.has(mine) == is_to_be_shown(db, user, today, saved, mine)
  }

  claim every when: DayPart {
    if has_left_their_day(db, user, saved, when) and when.date >= today {
      says_it_is_off(result, saved.child_id, when)
    }
  }

  theirs = saved.departures.keys().filter(key => key.0 == user.id and key.1.date >= today)
  theirs.filter_map(key => describe(db, user, saved, key.1))
}

fn describe(db: State, user: User, saved: Note, when: DayPart) -> MyDeparture? {
  departure = try saved.departures.get((user.id, when))
  about = try access.own_child(db, user, saved.child_id)
  wording: Wording = match departure.cause {
    :day_changed => :day_changed
    :schedule_changed if about.guardian_for(when) == user.id => :no_longer_applies
    :schedule_changed => :no_longer_yours
  }

  MyDeparture { child_id: saved.child_id, child: about.name, when, wording }
}

// ## What the claims mean

spec fn is_to_be_shown(db: State, user: User, today: Date, saved: Note, mine: MyDeparture) -> Bool {
  saved.departures.get((user.id, mine.when)) is some(departure)
    and mine.when.date >= today
    and db.children.row(saved.child_id) is some(about)
    and about.guardians.get(user.id)?.is_current == true
    and mine.child_id == saved.child_id
    and mine.child == about.name
    and match mine.wording {
      :day_changed => departure.cause is :day_changed
      :no_longer_yours =>
        departure.cause is :schedule_changed and about.guardian_for(mine.when) != user.id
      :no_longer_applies =>
        departure.cause is :schedule_changed and about.guardian_for(mine.when) == user.id
    }
}

pub spec fn has_left_their_day(db: State, user: User, saved: Note, when: DayPart) -> Bool {
  saved.departures.has((user.id, when))
    and db.children.row(saved.child_id) is some(about)
    and about.guardian_for(when) == user.id
}

pub spec fn says_it_is_off(shown: [MyDeparture], child_id: Str, when: DayPart) -> Bool {
  shown.any(
    it => it.child_id == child_id and it.when == when and it.wording is not :no_longer_yours
  )
}
