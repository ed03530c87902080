import tasks
import test_tabs { css }
import server/scenarios { TestClient, anonymous, as_user, checkpoint, move_clock, wait }
import ./account { signed_in }
import ./attention
import ./cast { Cast, notes_of }
import ./child { march }
import ./guardians { Contact }
import ./mailbox { subjects_to }
import ./main { play }
import ./people { invited }

with scenarios

fn texts_for(guardian: TestClient) -> List<Text> {
  notes_of(guardian)[0].messages.map(it => it.text)
}

test "a note moves without its replies, and each guardian keeps their own thread" {
  play(() => {
    the = Cast()
    id = the.post(march(4), "Pack boots")
    the.dana.send(Server.replies.send(id, "Sam lost them"))
    danas = SeenThread { note_id: id, guardian_id: the.dana_id, message_count: 1 }
    the.teacher.send(Server.replies.answer(danas, "We have spares"))

    the.swap(march(4), the.sam_id)
    the.sam.send(Server.replies.send(id, "Found them"))
    expect texts_for(the.sam) == ["Found them"]
    expect the.dana.send(Server.replies.send(id, "Thanks")) fails e
      and e.message.contains("no longer yours")
    expect the.teacher.send(Server.replies.answer(danas, "Hello?")) fails e
      and e.message.contains("no longer theirs")

    the.swap(march(4), the.dana_id)
    expect texts_for(the.dana) == ["Sam lost them", "We have spares"]
  })
}

test "replies are closed to other teachers, and to staff who have been the child's guardian" {
  play(() => {
    the = Cast()
    id = the.post(march(4), "Pack boots")
    the.dana.send(Server.replies.send(id, "Sam lost them"))
    ((parent, parent_id), (colleague, _)) = (invited("Pat", :admin), invited("Theo", :teacher))
    the.office.send(Server.guardians.add(the.maya, parent_id, Contact {}))
    if each(false, true) { parent.send(Server.guardians.remove(the.maya, parent_id)) }

    danas = SeenThread { note_id: id, guardian_id: the.dana_id, message_count: 1 }
    for other in [parent, colleague] {
      expect other.send(Server.replies.threads(id)) is none
      expect other.send(Server.replies.answer(danas, "Hi")) fails e and e.kind is :forbidden
      expect other.send(Server.replies.mark_read(danas)) fails e and e.kind is :forbidden
    }

    expect the.sam.send(Server.replies.threads(id)) fails e and e.kind is :forbidden
  })
}

// Returns none if that member of staff may not read the note's replies.
fn texts_read_by(staff: TestClient, note_id: Str) -> List<Text>? {
  threads = try staff.send(Server.replies.threads(note_id))
  threads.flat_map(thread => thread.messages.map(it => it.text))
}

test "a co-parent in the office can't read Dana's replies about any child, but can a stranger's" {
  play(() => {
    the = Cast()
    ((pat, pat_id), (chris, chris_id)) = (invited("Pat", :office), invited("Chris"))
    the.office.send(Server.guardians.add(the.maya, pat_id, Contact {}))
    leo = the.add_child_living_with("Leo", [the.dana_id, chris_id])
    ivy = the.add_child_living_with("Ivy", [chris_id])
    second_maya = Cast { ..the, office: pat }.add_child_living_with("Maya", [the.dana_id])
    danas = [leo.post(march(4), "Hat"), second_maya.post(march(4), "Boots")]
    about_ivy = ivy.post(march(4), "Gloves")
    for id in danas { the.dana.send(Server.replies.send(id, "Pat lost it")) }
    chris.send(Server.replies.send(about_ivy, "Will do"))
    if each(none, some(pat_id), some(the.dana_id)) is some(id) {
      pat.send(Server.guardians.remove(the.maya, id))
    }

    for note_id in danas {
      expect texts_read_by(pat, note_id) is none
      seen = SeenThread { note_id, guardian_id: the.dana_id, message_count: 1 }
      expect pat.send(Server.replies.answer(seen, "Hi")) fails e and e.kind is :forbidden
      expect pat.send(Server.replies.mark_read(seen)) fails e and e.kind is :forbidden
    }

    expect (texts_read_by(pat, about_ivy) else []) == ["Will do"]
    expect pat.send(Server.attention.list()).replied.map(it => it.id) == [about_ivy]
    for staff in [copy the.teacher, copy the.office] {
      expect [danas[0], danas[1], about_ivy].flat_map(id => texts_read_by(staff, id) else [])
        == ["Pat lost it", "Pat lost it", "Will do"]
    }
  })
}

test "a reply that arrives as a thread is marked read keeps it unread" {
  play(() => {
    the = Cast()
    id = the.post(march(4), "Pack boots")
    for text in ["Which ones?", "She has a fever"] { the.dana.send(Server.replies.send(id, text)) }
    message_count = each(1, 2)
    the.teacher.send(Server.replies.mark_read(SeenThread {
      note_id: id,
      guardian_id: the.dana_id,
      message_count,
    }))

    shown = the.teacher.send(Server.replies.threads(id)) else []
    expect shown.map(it => it.is_unread) == [message_count == 1]
  })
}

test "a guardian replies, and reads the teacher's answer" with test_tabs {
  play(() => {
    the = Cast()
    id = the.post(march(4), "Pack boots")
    (dana, teacher) = (the.dana.open_tab("/"), the.teacher.open_tab("/notes/{id}"))
    expect teacher.is_visible("There are no replies.")
    dana.click("Reply to: Pack boots")
    expect dana.is_focused("Write a reply")
    dana.type("Write a reply", "Will sneakers do?")
    dana.set_network(each(:ok, :lost_reply(1)))
    dana.click("Send")
    wait(45s)

    expect teacher.is_visible("Replies from Dana") and teacher.is_visible("Mark as read")
    teacher.type("Answer Dana", "They'll get wet")
    teacher.click("Send")
    wait(5s)
    expect not teacher.is_visible("Mark as read")
    for tab in [dana, teacher] {
      expect tab.texts(css(".messages p")) == ["Will sneakers do?", "They'll get wet"]
    }
  })
}

const danas_warning = "Dana can't sign in, so won't see this yet."

test "staff are warned that a disabled guardian won't see their answer yet" with test_tabs {
  play(() => {
    the = Cast()
    id = the.post(march(4), "Pack boots")
    the.dana.send(Server.replies.send(id, "Will sneakers do?"))
    wait(20s)
    the.office.send(Server.people.set_disabled(the.dana_id, true))
    (tab, since) = (the.teacher.open_tab("/notes/{id}"), checkpoint())
    expect tab.is_visible(danas_warning)
    tab.type("Answer Dana", "They'll get wet")
    tab.click("Send")
    expect subjects_to("Dana", since).is_empty()

    the.office.send(Server.people.set_disabled(the.dana_id, false))
    expect subjects_to("Dana", since).is_empty() and not tab.is_visible(danas_warning)
    expect texts_for(signed_in("Dana")) == ["Will sneakers do?", "They'll get wet"]
  })
}

type Mishap = disable | enable | swap | take_off | withdraw

fn dana_can_open_the_note() -> Bool {
  reply = anonymous().post_call(Server.account.sign_in("Dana@example.com", "a-password"))
  expect reply.status() != 429
  reply.status() == 200 and not notes_of(as_user("Dana").with_login(reply)).is_empty()
}

test "an answer box has no warning just when its guardian can really read the answer"
    with test_tabs {
  set_time_limit(5m)
  mishaps = [each(Mishap.all), each(Mishap.all)]
  play(() => {
    the = Cast()
    id = the.post(march(4), "Pack boots")
    the.dana.send(Server.replies.send(id, "Will sneakers do?"))
    for mishap in mishaps {
      match mishap {
        :disable | :enable =>
          the.office.send(Server.people.set_disabled(the.dana_id, mishap is :disable))
        :swap => the.swap(march(4), the.sam_id)
        :take_off => the.office.send(Server.guardians.remove(the.maya, the.dana_id))
        :withdraw => the.withdraw(id)
      }
    }

    tab = the.teacher.open_tab("/notes/{id}")
    expect (tab.is_visible("Answer Dana") and not tab.is_visible(danas_warning))
      == dana_can_open_the_note()
  })
}

test "a guardian can't go on adding to a thread without end" {
  play(() => {
    the = Cast()
    id = the.post(march(4), "Pack boots")
    for _ in 0..60 {
      _ = the.dana.post_call(Server.replies.send(id, "😀".repeat(1_000)))
    }

    expect texts_for(the.dana).size == 50
  })
}

test "a full thread can still be answered, and stops no other guardian or note" {
  play(() => {
    the = Cast()
    (id, other_id) = (the.post(march(4), "Pack boots"), the.post(march(5), "Hat"))
    seen = SeenThread { note_id: id, guardian_id: the.dana_id, message_count: 0 }
    for _ in 0..25 {
      the.dana.send(Server.replies.send(id, "Which ones?"))
      the.teacher.send(Server.replies.answer(seen, "Any"))
    }

    expect the.dana.send(Server.replies.send(id, "Thanks")) fails e
      and e.message == "This note has no room for more replies. Please phone the school."
    the.teacher.send(Server.replies.answer(seen, "Goodbye"))
    expect texts_for(the.dana).size == 51
    the.dana.send(Server.replies.send(other_id, "Thanks"))

    the.swap(march(4), the.sam_id)
    for _ in 0..50 { the.sam.send(Server.replies.send(id, "Found them")) }
  })
}

test "of several replies that race for a thread's last place, one is saved" {
  play(() => {
    the = Cast()
    replying = Server.replies.send(the.post(march(4), "Pack boots"), "Which ones?")
    for _ in 0..49 { the.dana.send(replying) }
    answers = tasks.map_index(4, _ => the.dana.post_call(replying))
    expect answers.map(it => it.status()).sorted() == [200, 400, 400, 400]
    expect texts_for(the.dana).size == 50
  })
}

test "a guardian can't erase what they've typed by taking Reply for Send" with test_tabs {
  play(() => {
    the = Cast()
    _ = the.post(march(4), "Pack boots")
    tab = the.dana.open_tab("/")
    tab.click("Reply to: Pack boots")
    tab.type("Write a reply", "She has a fever")
    if tab.is_visible("Reply to: Pack boots") { tab.click("Reply to: Pack boots") }
    expect tab.count(css("textarea")) == 1 and tab.value("Write a reply") == "She has a fever"
  })
}

type Interruption = press(button: Text) | change_day | swap | withdraw | midnight | reload

test "an unsent reply stays in its box or is quoted back, whatever happens next" with test_tabs {
  set_time_limit(2m)
  var interruptions: List<Interruption> = [:change_day, :swap, :withdraw, :midnight, :reload]
  for text in ["Pack boots", "Hat"] {
    interruptions.extend([:press("Got it: {text}"), :press("Reply to: {text}")])
  }

  interruption = each(interruptions)
  play(() => {
    the = Cast()
    (id, _) = (the.post(march(1), "Pack boots"), the.post(march(2), "Hat"))
    tab = the.dana.open_tab("/")
    tab.click("Reply to: Pack boots")
    tab.type("Write a reply", "She has a fever")
    match interruption {
      :press(button) => if tab.is_visible(button) { tab.click(button) }
      :change_day => the.change_day(id, march(5))
      :swap => the.swap(march(1), the.sam_id)
      :withdraw => the.withdraw(id)
      :midnight => move_clock(24h)
      :reload => tab.reload()
    }

    wait(10s)
    box = css(".daily > :nth-child(3) textarea")
    is_in_box = tab.count(box) == 1 and tab.value(box) == "She has a fever"
    expect is_in_box or tab.screen().contains("You had typed: “She has a fever”")
  })
}
