import test_tabs
import server/scenarios { TestClient }
import ./account
import ./child { march }
import ./main { play }
import ./people { invited }

pub fn set_zone(office: TestClient, zone: Str) {
  saved = office.send(Server.school.get())
  _ = office.send(Server.school.update(Edit.of(saved, Settings { ..saved, zone: Text(zone) })))
}

test "today goes by the school's time zone, which the office is asked for"
    with scenarios, test_tabs {
  play(() => {
    tab = invited("Olive", :office).0.open_tab("/children")
    tab.click("Set the time zone")
    expect tab.is_visible("At school, today is Monday, March 1, 2027.")

    // It's 09:00 in UTC, and so 23:00 on the day before in Honolulu.
    tab.type("Time zone", "honol")
    tab.click("Pacific/Honolulu")
    tab.click("Save")
    expect tab.is_visible("At school, today is Sunday, February 28, 2027.")
    expect not tab.is_visible("Set the time zone")
  })
}

test "only the office sets the time zone, and only to a real one" with scenarios {
  play(() => {
    ((office, _), (teacher, _)) = (invited("Olive", :office), invited("Tess", :teacher))
    expect set_zone(office, "Mars/Olympus") fails e and e.kind is :invalid
    saved = office.send(Server.school.get())
    change = Edit.of(saved, Settings { ..saved, zone: "Pacific/Honolulu" })
    expect teacher.send(Server.school.update(change)) fails e and e.kind is :forbidden
    expect teacher.send(Server.account.me()).today == march(1)
  })
}
