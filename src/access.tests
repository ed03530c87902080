import server/access_test { Customer }
import server/scenarios { TestClient, anonymous }
import server/two_worlds
import ./account { signed_in }
import ./cast
import ./child { alternate_weeks, march }
import ./children
import ./daily
import ./guardians { Contact }
import ./main { play }
import ./notes { Content }
import ./people { invited }
import ./replies
import ./schedule
import ./school { set_zone }

// This fails if a user can see or change what's another's, or use what's only for staff. It finds
// each export by itself.
test "each route keeps users apart" with scenarios {
  set_time_limit(5m)
  access_test.run(play, set_up_users, [:shared("/_calls/reset/*")])
}

// This plays a scene twice, changing only a secret, and fails if any route then sends an outsider
// something different.
test "only the office can tell what a guardian's email address is" with scenarios {
  set_time_limit(5m)
  two_worlds.run(play, worlds => {
    (the, admin, (bo, _)) = (cast.Cast(), signed_in("admin"), invited("bo"))
    _ = worlds.secretly_either(
      owner: admin,
      outsiders: [bo, copy the.teacher, anonymous()],
      () => admin.post_call(Server.people.invite("Ann", "ann@example.com", :guardian)),
      () => admin.post_call(Server.people.invite("Ann", "amy@example.com", :guardian)),
    )

    edit_records(the, admin)
  })
}

test "no other guardian can tell that Dana has replied, even one in the office" with scenarios {
  set_time_limit(5m)
  two_worlds.run(play, worlds => {
    the = cast.Cast()
    (parent, parent_id) = invited("Pat", :office)
    the.office.send(Server.guardians.add(the.maya, parent_id, Contact {}))
    id = the.post(march(4), "Pack boots")
    _ = worlds.secretly(owner: the.dana, outsiders: [copy the.sam, parent], () => {
      the.dana.post_call(Server.replies.send(id, "Sam lost them"))
    })

    _ = cast.notes_of(the.dana)
    the.swap(march(4), the.sam_id)
    the.sam.send(cast.acknowledging(the.sam))
    the.sam.send(Server.replies.send(id, "Found them"))
    edit_records(the, parent)
  })
}

test "a teacher can't tell that Dana has replied to a colleague's note" with scenarios {
  set_time_limit(5m)
  two_worlds.run(play, worlds => {
    (the, (theo, _)) = (cast.Cast(), invited("Theo", :teacher))
    id = the.post(march(4), "Pack boots")
    _ = worlds.secretly(owner: the.dana, outsiders: [theo], () => {
      the.dana.post_call(Server.replies.send(id, "They're too small"))
    })

    edit_records(the, the.office)
  })
}

test "a co-parent in the office can't tell that Dana has replied about a child who isn't his"
    with scenarios {
  set_time_limit(5m)
  two_worlds.run(play, worlds => {
    (the, (pat, pat_id)) = (cast.Cast(), invited("Pat", :office))
    the.office.send(Server.guardians.add(the.maya, pat_id, Contact {}))
    id = the.add_child_living_with("Leo", [the.dana_id]).post(march(4), "Pack boots")
    _ = worlds.secretly(owner: the.dana, outsiders: [copy pat], () => {
      the.dana.post_call(Server.replies.send(id, "Pat lost them"))
    })

    pat.send(Server.guardians.remove(the.maya, pat_id))
    rosa_id = pat.send(Server.people.invite("Rosa", "rosa@example.com", :guardian))
    pat.send(Server.people.withdraw(rosa_id))
    edit_records(the, pat)
  })
}

// two_worlds can't make up these calls' arguments, so a scene has to send them.
fn edit_records(the: cast.Cast, office: TestClient) {
  set_zone(office, "Europe/London")
  contact = office.send(Server.guardians.list(the.maya))[0].contact
  _ = office.send(
    Server.guardians.update(the.maya, the.dana_id, calls.Edit.of(contact, Contact {}))
  )
}

test "a note's author who was once the child's guardian can't tell that the school answered Dana"
    with scenarios {
  set_time_limit(5m)
  two_worlds.run(play, worlds => {
    the = cast.Cast()
    the.office.send(Server.guardians.add(the.maya, the.teacher_id, Contact {}))
    the.office.send(Server.guardians.remove(the.maya, the.teacher_id))
    id = the.post(march(4), "Pack boots")
    the.dana.send(Server.replies.send(id, "Sam lost them"))
    seen = replies.SeenThread { note_id: id, guardian_id: the.dana_id, message_count: 1 }
    _ = worlds.secretly(owner: the.office, outsiders: [copy the.sam, copy the.teacher], () => {
      the.office.post_call(Server.replies.answer(seen, "We have spares"))
    })

    expect the.teacher.send(Server.replies.answer(seen, "Hello")) fails e and e.kind is :forbidden
    expect the.teacher.send(Server.replies.mark_read(seen)) fails e and e.kind is :forbidden
    the.swap(march(4), the.sam_id)
    _ = the.post(march(8), "Library book")
    expect cast.notes_of(the.sam).map(it => it.messages.size) == [0, 0]
    edit_records(the, the.office)
  })
}

test "a guardian whom a note has left can't tell its new words, day or adult" with scenarios {
  set_time_limit(5m)
  two_worlds.run(play, worlds => {
    the = cast.Cast()
    the.swap(march(9), none)
    id = the.post(march(4), "Pack boots")
    to_sam = the.editing(id, was => Content { ..was, date: march(8), text: "Pack skates" })
    to_nobody = the.editing(id, was => Content { ..was, date: march(9), text: "Pack gloves" })
    _ = worlds.secretly_either(
      owner: the.teacher,
      outsiders: [copy the.dana],
      () => the.teacher.post_call(to_sam),
      () => the.teacher.post_call(to_nobody),
    )

    expect the.dana.send(Server.daily.list(true)).departures.size == 1
  })
}

test "a guardian who has a morning can't tell who has the afternoon" with scenarios {
  set_time_limit(5m)
  two_worlds.run(play, worlds => {
    the = cast.Cast()
    (_, grandma_id) = the.add_grandma()
    _ = (the.post_for(child.morning(8), "Pack boots"), the.post(march(8), "Pickup is at six"))
    (to_grandma, to_nobody) = (the.swapping(march(8), grandma_id), the.swapping(march(8), none))
    _ = worlds.secretly_either(
      owner: the.office,
      outsiders: [copy the.dana],
      () => the.office.post_call(to_grandma),
      () => the.office.post_call(to_nobody),
    )

    expect cast.notes_of(the.dana).map(it => it.text) == ["Pack boots"]
    edit_records(the, the.office)
  })
}

test "a guardian whose day returns can't tell whether its note was withdrawn or put off"
    with scenarios {
  set_time_limit(5m)
  two_worlds.run(play, worlds => {
    the = cast.Cast()
    id = the.post(march(4), "Pack boots")
    the.swap(march(4), the.sam_id)
    withdrawing = Server.notes.withdraw(id, calls.Seen.of(the.content_of(id)))
    putting_off = the.changing_day(id, march(9))
    _ = worlds.secretly_either(
      owner: the.teacher,
      outsiders: [copy the.dana],
      () => the.teacher.post_call(withdrawing),
      () => the.teacher.post_call(putting_off),
    )

    the.undo_swap(march(4))
    expect the.dana.send(Server.daily.list(true)).departures.size == 1
  })
}

const only_for_staff: List<Text> = [
  "/_calls/attention/*", "/_calls/board/*", "/_calls/children/*", "/_calls/guardians/*",
  "/_calls/notes/*", "/_calls/people/*", "/_calls/schedule/*", "/_calls/school/*",
  "/_calls/replies/threads", "/_calls/replies/answer", "/_calls/replies/mark_read",
]

// List what a lower role may use after `except`, so that a route that's added later is refused too.
const only_for_admins = """
  /_calls/people/* except /_calls/people/list /_calls/people/invite /_calls/people/withdraw
  /_calls/people/set_disabled /_calls/people/rename
  """

const not_for_teachers = """
  /_calls/people/* /_calls/guardians/* /_calls/schedule/* /_calls/school/*
  /_calls/attention/pass_on /_calls/attention/mark_told
  /_calls/children/* except /_calls/children/list
  """

// This is called for each of two families, at one school.
fn set_up_users(name: Str) -> Customer {
  ((guardian, guardian_id), (signed_out, _)) = (invited(name), invited("old-{name}"))
  expect signed_out.post("/_calls/sign_out", "").status() == 204
  ((office, _), (teacher, _)) = (invited("clerk-{name}", :office), invited("ms-{name}", :teacher))
  (admin, (leaver, leaver_id)) = (signed_in("admin"), invited("left-{name}", :office))

  child_id = office.send(Server.children.add("little {name}", ""))
  office.send(Server.guardians.add(child_id, guardian_id, Contact {}))
  content = Content { date: march(4), part: :after_school, kind: :bring, text: "Boots for {name}" }

  note_id = teacher.send(Server.notes.post([child_id], content))[0]
  seen = calls.Seen.of(office.send(Server.schedule.calendar(child_id, none)).revision)
  office.send(Server.schedule.swap_morning(child_id, seen, march(4), guardian_id, ""))
  every_day = calls.Edit.of(
    office.send(Server.schedule.pattern(child_id)),
    alternate_weeks(guardian_id, guardian_id),
  )
  _ = office.send(Server.schedule.set_pattern(child_id, every_day))
  guardian.send(Server.replies.send(note_id, "Thanks from {name}"))

  Customer {
    people: [guardian],
    staff: [copy admin, copy office, copy teacher],
    staff_only: only_for_staff,
    refused: [
      (signed_out, "/_calls/account/me"),
      (office, only_for_admins),
      (teacher, not_for_teachers),
    ],
    leavers: [(leaver, admin.new_call(Server.people.set_disabled(leaver_id, true)))],
  }
}
