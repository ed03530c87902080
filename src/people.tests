import test_tabs { open_tab }
import server/scenarios { TestClient, anonymous, checkpoint }
import ./account { mailed_code, signed_in }
import ./main { play }
import ./people
import ./reset
import ./roles { Role }

// Returns someone whom the admin has invited, and their account's id.
pub fn invited(name: Str, role: Role = :guardian) -> (TestClient, Text) {
  (admin, since) = (signed_in("admin"), checkpoint())
  id = admin.send(Server.people.invite(name, "{name}@example.com", role))
  anonymous().send(Server.reset.set_password(mailed_code(name, since), "a-password"))
  (signed_in(name), id)
}

pub fn id_of(staff: TestClient, name: Str) -> Text {
  everyone = staff.send(Server.people.list())
  copy (everyone.first_where(it => it.email == "{name}@example.com") else panic("not listed")).id
}

test "an admin invites someone to the office, demotes them, and disables them"
    with scenarios, test_tabs {
  play(() => {
    (office, since) = (signed_in("admin").open_tab("/account"), checkpoint())
    office.click("People")
    office.click("Invite someone")
    office.type("Their name", "ann")
    office.type("Their email", "ann@example.com")
    office.type("Their role", "office")
    office.click("Invite")
    anonymous().send(Server.reset.set_password(mailed_code("ann", since), "a-password"))

    ann = signed_in("ann")
    expect ann.send(Server.people.list()).size == 2
    office.click("Change ann@example.com")
    office.click("Change role to guardian")
    expect ann.send(Server.people.list()) fails e and e.kind is :forbidden
    office.click("Change ann@example.com")
    office.click("Disable")
    expect ann.send(Server.people.list()) fails e and e.kind is :signed_out
  })
}

test "the office can't give a role, or change their equals or an admin" with scenarios {
  play(() => {
    ((ann, _), _) = (invited("ann", :office), invited("bo", :office))
    inviting = Server.people.invite("cy", "cy@example.com", :office)
    expect ann.send(inviting) fails e and e.kind is :forbidden
    for person in ann.send(Server.people.list()) {
      expect ann.send(Server.people.set_disabled(person.id, true)) fails e and e.kind is :forbidden
    }
  })
}

test "an admin can disable another, even the first, but not themselves" with scenarios {
  play(() => {
    ((ann, ann_id), first) = (invited("ann", :admin), signed_in("admin"))
    ann.send(Server.people.set_disabled(id_of(ann, "admin"), true))
    expect first.send(Server.people.list()) fails e and e.kind is :signed_out
    expect ann.send(Server.people.set_disabled(ann_id, true)) fails e and e.kind is :forbidden
  })
}

test "the first admin gives themselves a name, which a teacher can't do" with scenarios, test_tabs {
  play(() => {
    (admin, (teacher, teacher_id)) = (signed_in("admin"), invited("Tess", :teacher))
    tab = admin.open_tab("/people")
    tab.click("Change admin@example.com")
    tab.click("Edit name")
    tab.type("Their name", "Mrs. Hall")
    tab.click("Save")
    expect admin.send(Server.account.me()).name == "Mrs. Hall"
    renaming = Server.people.rename(teacher_id, Edit.of("Tess", "Mrs. Hall"))
    expect teacher.send(renaming) fails e and e.kind is :forbidden
  })
}

test "inviting a new teacher again as a guardian doesn't take away their role" with scenarios {
  play(() => {
    admin = signed_in("admin")
    for role in [Role.teacher, Role.guardian] {
      _ = admin.send(Server.people.invite("Tess", "tess@example.com", role))
    }

    expect admin.send(Server.people.list())[1].role is :teacher
  })
}

test "an admin corrects an invitation that gave too high a role" with scenarios {
  play(() => {
    admin = signed_in("admin")
    for role in [Role.admin, Role.teacher] {
      _ = admin.send(Server.people.invite("Tess", "tess@example.com", role))
    }

    expect admin.send(Server.people.list())[1].role is :teacher
  })
}

test "an invitee has the last staff role that an admin chose, whoever invites them again"
    with scenarios {
  set_time_limit(2m)
  (first, second, is_by_admin) = (each(Role.all), each(Role.all), each(true, false))
  play(() => {
    (admin, (office, _)) = (signed_in("admin"), invited("Olive", :office))
    id = admin.send(Server.people.invite("Tess", "tess@example.com", first))
    again = Server.people.invite("Tess", "tess@example.com", second)
    _ = if is_by_admin { admin.post_call(again) } else { office.post_call(again) }

    chosen: List<Role> = if is_by_admin { [first, second] } else { [first] }
    expected = chosen.last_where(role => role is not :guardian) else :guardian
    expect admin.send(Server.people.list()).first_where(it => it.id == id)?.role == expected
  })
}
