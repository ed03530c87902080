// Reading the mail that the server has sent in a scene.
import server/scenarios { Checkpoint, checkpoint, wait }

pub data Mail { subject: Text, body: Text }

// This is long enough for any mail that's on its way to arrive.
const delivery_time = 20s

pub fn after_earlier_mail() -> Checkpoint {
  wait(delivery_time)
  checkpoint()
}

// Waits for any mail that's on its way, and returns what has been sent `to` that name, or else to
// anyone.
pub fn mail_since(since: Checkpoint, to: Str? = none) -> List<Mail> {
  wait(delivery_time)
  sent = since.outgoing_calls(if to is some(name) { "MAIL {name}@example.com" } else { "MAIL" })
  sent.map(call => Mail { subject: call.header("subject"), body: call.body.trim() })
}

pub fn subjects_to(name: Str, since: Checkpoint) -> List<Text> {
  mail_since(since, to: name).map(it => it.subject)
}
