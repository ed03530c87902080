// The JSON that the lists of notes are sent as. A page that's open during an upgrade relies on it,
// and other tests wouldn't notice a change, since they read it with the server's own types.
import json
import server/scenarios { Reply }
import ./attention
import ./board
import ./cast { Cast }
import ./child { afternoon, march, morning }
import ./daily
import ./main { play }
import ./replies

with scenarios

// The JSON at `path`, with a name in place of the note's id and of Maya's.
fn named_json(reply: Reply, path: Str, the: Cast, note_id: Str) -> Text {
  reply.json_at(path).replace(the.maya, "MAYA").replace(note_id, "NOTE")
}

test "a note's row, its summary and its call back keep their JSON" {
  summary = """
    \{"id": "NOTE", "child_id": "MAYA", "child": "Maya", "group": "Owls", "date": "2027-03-05",
    "part": "before_school", "kind": "bring", "text": "Boots", "author": "Tess",
    "recipient": "Dana", "contact": "Mom · 555-0101", "round": 2, "status": "waiting"}
    """

  row = json.merged(summary, `{"reply": {"line": "Dana: Which?", "mark": "new"}}`)
  call_back = """
    \{"note_id": "NOTE", "round": 2, "child": "Maya", "kind": "bring", "told": ["Phoned"],
    "text": "Boots", "when": \{"date": "2027-03-04", "part": "after_school"},
    "now_for": \{"date": "2027-03-05", "part": "before_school"}}
    """

  play(() => {
    the = Cast()
    id = the.post_for(afternoon(4), "Boots")
    the.pass_on(id, "Phoned")
    the.move_to(id, morning(5))
    unanswered = the.office.post_call(Server.board.list(none))
    the.dana.send(Server.replies.send(id, "Which?"))
    follow_up = the.office.post_call(Server.attention.list())
    for (reply, path, expected) in [
      (unanswered, "0", copy summary),
      (the.office.post_call(Server.board.list(none)), "0", copy row),
      (the.office.post_call(Server.board.details(id)), "summary", copy summary),
      (copy follow_up, "coming.0", copy row),
      (copy follow_up, "call_backs.0", copy call_back),
    ] {
      expect json.equals(named_json(reply, path, the, id), expected)
    }
  })
}

test "a guardian's departures, and how a note came to them, keep their JSON" {
  departures = """
    [\{"child_id": "MAYA", "child": "Maya", "wording": "moved",
    "when": \{"date": "2027-03-04", "part": "after_school"}},
    \{"child_id": "MAYA", "child": "Maya", "wording": "no_longer_yours",
    "when": \{"date": "2027-03-05", "part": "before_school"}}]
    """

  play(() => {
    the = Cast()
    id = the.post_for(afternoon(4), "Boots")
    the.move_to(id, morning(5))
    the.swap(march(4), the.sam_id)
    danas = the.dana.post_call(Server.daily.list(false))
    expect json.equals(named_json(danas, "moved_away", the, id), departures)
    expect the.sam.post_call(Server.daily.list(false)).text_at("notes.0.arrival") == "moved"
  })
}
