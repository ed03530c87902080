import test_tabs { css }
import server/scenarios
import ./cast { Cast }
import ./child { march }
import ./main { play }
import ./people { invited }

test "the office adds children, who are listed by name" with scenarios, test_tabs {
  play(() => {
    tab = invited("Olive", :office).0.open_tab("/children")
    expect tab.is_visible("No children have been added yet.")
    for name in ["Maya", "Leo"] {
      tab.visit("/children")
      tab.click("Add a child")
      tab.type("Child's name", name)
      tab.click("Add")
    }

    tab.click("Children")
    expect tab.texts(css("tbody td:first-child")) == ["Leo", "Maya"]
  })
}

test "a teacher can list children but not add one, and a guardian can do neither" with scenarios {
  play(() => {
    ((teacher, _), (guardian, _)) = (invited("Tess", :teacher), invited("Dana"))
    adding = Server.children.add("Maya", "")
    expect teacher.send(adding) fails e and e.message == "That's only for the office."
    expect teacher.send(Server.children.list(none)).is_empty()
    expect guardian.send(adding) fails e and e.kind is :forbidden
    expect guardian.send(Server.children.list(none)) fails e and e.kind is :forbidden
  })
}

test "the Children table says who has each child today, and counts the days with nobody"
    with scenarios, test_tabs {
  play(() => {
    the = Cast()
    the.swap(march(1), the.sam_id)
    for day in [3, 14, 15] { the.swap(march(day), none) }
    tab = the.teacher.open_tab("/children")
    expect tab.texts(css("tbody td")) == ["Maya", "Owls", "Sam", "2 days with nobody"]
  })
}
