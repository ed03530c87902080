import calls { Edit, Seen }
import test_tabs { css }
import server/scenarios { checkpoint, move_clock, set_peer, wait }
import ./account { signed_in }
import ./cast { Cast, acknowledging }
import ./child { march }
import ./mailbox { Mail, after_earlier_mail, mail_since, subjects_to }
import ./main { play }
import ./replies { SeenThread }

with scenarios

const thursdays_notice = Mail {
  subject: "A note about Maya for Thursday, March 4",
  body: "A note about Maya for Thursday, March 4 is waiting for you:\n\nhttps://app.example/today",
}

test "each guardian is mailed once when a note comes to them, without its words" {
  play(() => {
    (the, since) = (Cast(), checkpoint())
    _ = the.post(march(4), "Pack boots")
    expect mail_since(since, to: "Dana") == [thursdays_notice]
      and mail_since(since, to: "Sam").is_empty()
    the.dana.send(acknowledging(the.dana))
    the.swap(march(4), the.sam_id)
    expect mail_since(since, to: "Dana").size == 1
      and mail_since(since, to: "Sam") == [thursdays_notice]
  })
}

test "a mail that's held up isn't sent to someone whom the note has since left" {
  play(() => {
    the = Cast()
    set_peer("smtp", :down)
    _ = the.post(march(4), "Pack boots")
    wait(5s)
    the.swap(march(4), the.sam_id)
    since = checkpoint()
    set_peer("smtp", :ok)
    wait(15m)
    expect mail_since(since, to: "Dana").is_empty()
      and mail_since(since, to: "Sam") == [thursdays_notice]
  })
}

test "a guardian is mailed when the school answers them" {
  play(() => {
    the = Cast()
    note_id = the.post(march(4), "Pack boots")
    the.dana.send(Server.replies.send(note_id, "Which ones?"))
    since = after_earlier_mail()
    seen = SeenThread { note_id, guardian_id: the.dana_id, message_count: 1 }
    the.teacher.send(Server.replies.answer(seen, "Any"))
    expect mail_since(since, to: "Dana").map(it => Text(it.body.lines()[0]))
      == ["An answer to your reply about Maya is waiting for you:"]
  })
}

test "an answer's email links to its note, even one that has left the usual list" with test_tabs {
  play(() => {
    the = Cast()
    note_id = the.post(march(1), "Boots")
    the.dana.send(acknowledging(the.dana))
    the.dana.send(Server.replies.send(note_id, "Which ones?"))
    move_clock(24h * 8)
    since = after_earlier_mail()
    seen = SeenThread { note_id, guardian_id: the.dana_id, message_count: 1 }
    signed_in("Tess").send(Server.replies.answer(seen, "The red ones"))

    (tab, shown) = (the.dana.open_tab("/today"), css(".note-text, .messages p"))
    expect tab.is_visible("Show older notes") and tab.count(shown) == 0
    sent = mail_since(since, to: "Dana")
    expect sent.map(it => it.subject) == ["An answer to your reply about Maya"]
    tab.visit(sent[0].body.cut_text("https://app.example").1 else panic("it has no link"))
    expect tab.texts(shown) == ["Boots", "Which ones?", "The red ones"]
  })
}

test "a guardian is mailed if a note that they acknowledged is withdrawn" {
  play(() => {
    the = Cast()
    id = the.post(march(4), "We close at four")
    the.dana.send(acknowledging(the.dana))
    since = after_earlier_mail()
    the.withdraw(id)
    expect mail_since(since, to: "Dana").map(it => Text(it.body.lines()[0]))
      == ["A change of plan for Maya on Thursday, March 4 is waiting for you:"]
  })
}

test "a withdrawal is mailed to a guardian who never acknowledged, and not to an earlier one" {
  play(() => {
    the = Cast()
    id = the.post(march(4), "We close at four")
    the.dana.send(acknowledging(the.dana))
    the.swap(march(4), the.sam_id)
    since = after_earlier_mail()
    the.withdraw(id)
    expect subjects_to("Sam", since) == ["A change of plan for Maya on Thursday, March 4"]
    expect subjects_to("Dana", since).is_empty()
  })
}

test "a withdrawal is still mailed if the note was reworded first, and its guardian hasn't seen that" {
  play(() => {
    the = Cast()
    id = the.post(march(4), "We close at four")
    the.dana.send(acknowledging(the.dana))
    wait(20s)
    set_peer("smtp", :down)
    the.reword(id, "We close at four, sharp")
    the.withdraw(id)
    since = checkpoint()
    set_peer("smtp", :ok)
    wait(15m)
    expect subjects_to("Dana", since) == ["A change of plan for Maya on Thursday, March 4"]
  })
}
