// What a guardian is told when a note leaves them.
import test_tabs { css }
import server/scenarios { Checkpoint, TestClient, checkpoint, wait }
import ./cast { Cast, acknowledging, subjects_to }
import ./child { march }
import ./main { play }

with scenarios, test_tabs

const day_changed =
  "The school has moved a note about Maya to another day, so it no longer applies to this one."

const thursdays_change = "A change of plan for Maya on Thursday, March 4"

// The days on a guardian's list, each followed by its notes and its lines.
fn listed(guardian: TestClient) -> List<Text> {
  tab = guardian.open_tab("/")
  texts = tab.texts(css("h2, .note-text, .moved"))
  tab.close()
  texts
}

fn after_earlier_mail() -> Checkpoint {
  wait(20s)
  checkpoint()
}

test "a guardian whose note is put off is told about the day that they knew" {
  play(() => {
    the = Cast()
    id = the.post(march(4), "Pickup is at six")
    the.dana.send(acknowledging(the.dana))
    since = after_earlier_mail()
    the.change_day(id, march(8))
    expect listed(the.dana) == ["Thursday, Mar 4", day_changed]
    expect subjects_to("Dana", since) == [thursdays_change]

    expect subjects_to("Sam", since) == ["A note about Maya for Monday, March 8"]
    expect listed(the.sam) == ["Monday, Mar 8", "Pickup is at six"]
    expect the.sam.open_tab("/").is_visible("1 note to acknowledge.")
  })
}
