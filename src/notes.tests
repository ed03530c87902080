import calls { Edit }
import test_tabs { css }
import server/scenarios { wait }
import ./cast { Cast }
import ./child { march }
import ./children { Profile }
import ./main { play }

with scenarios

test "a teacher writes to a whole group, and sees whom each note goes to" with test_tabs {
  play(() => {
    the = Cast()
    _ = the.office.send(Server.children.add("Leo", "Owls"))
    _ = the.office.send(Server.children.add("Ivy", "Foxes"))
    tab = the.teacher.open_tab("/notes")
    expect tab.is_visible("There are no notes for these days.")
    tab.click("Write a note")
    tab.click("All of Owls")
    expect tab.texts(css("aside li small")) == ["with nobody", "with Dana"]
    tab.type("The day that it matters", "2027-03-11")
    expect tab.texts(css("aside li small")) == ["with nobody", "with Sam"]
    expect tab.count(css("aside .badge")) == 1

    tab.click("Pickup")
    tab.type("Note", "We close at five")
    tab.click("Post")
    expect tab.texts(css("tbody td")).join(" | ")
      == "Leo | Thursday, Mar 11 | We close at five |  | Nobody to go to | Tess | "
        + "Maya | Thursday, Mar 11 | We close at five | Sam | Not acknowledged | Tess"
    expect the.board().all(it => it.kind is :pickup)
  })
}

test "a note is posted once, whatever the network does" with test_tabs {
  play(() => {
    the = Cast()
    tab = the.teacher.open_tab("/new-note")
    tab.click("All of Owls")
    tab.type("Note", "Pack boots")
    tab.set_network(each(:lost_request(1), :lost_reply(1), :repeat(5s)))
    tab.click("Post")
    wait(45s)
    expect the.board().size == 1
  })
}

test "each mistake in a note is explained, and what was typed stays" with test_tabs {
  play(() => {
    tab = Cast().teacher.open_tab("/new-note")
    tab.type("Note", "Pack boots")
    tab.click("Post")
    expect tab.is_visible("Choose at least one child.")
    tab.click("All of Owls")
    tab.type("The day that it matters", "2027-02-28")
    tab.click("Post")
    expect tab.is_visible("That day has already passed.")
    tab.type("The day that it matters", "2072-03-04")
    tab.click("Post")
    expect tab.is_visible("Choose a day within the next year.")
      and tab.value("Note") == "Pack boots"
  })
}

test "a guardian can't post, and nobody can about a child who has left" {
  play(() => {
    the = Cast()
    posting = Server.notes.post([the.maya], Content { date: march(4), kind: :bring, text: "Boots" })
    expect the.dana.send(posting) fails e and e.kind is :forbidden

    was = the.office.send(Server.children.get(the.maya))
    _ = the.office.send(Server.children.update(the.maya, Edit.of(was, Profile {
      ..was,
      has_left: true,
    })))

    expect the.teacher.send(posting) fails e and e.message == "Maya has left the school."
  })
}
