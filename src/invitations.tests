// Inviting an address that's already invited, on a child's page and under People.
import calls { Edit }
import tasks
import test_tabs { css }
import server/scenarios { Checkpoint, anonymous, checkpoint, wait }
import ./account { mailed_code, signed_in }
import ./cast { Cast }
import ./guardians { Contact }
import ./mailbox { after_earlier_mail, mail_since }
import ./main { play }
import ./people
import ./reset

with scenarios, test_tabs

// Sends the form on that child's page, or else under People, and returns why it was refused.
fn invite_by_form(the: Cast, child_id: Text?, name: Str, email: Str) -> Text? {
  tab = the.office.open_tab(if child_id is some(id) { "/children/{id}" } else { "/people" })
  tab.click(if child_id is none { "Invite someone" } else { "Add a guardian" })
  tab.type("Their name", name)
  tab.type("Their email", email)
  tab.click(if child_id is none { "Invite" } else { "Invite and add" })
  refusal = copy tab.texts(css(".form-error")).first()
  tab.close()
  refusal
}

fn guardians_of(the: Cast, child_id: Str) -> List<Text> {
  the.office.send(Server.guardians.list(child_id)).map(it => it.name)
}

fn accept(name: Str, since: Checkpoint) {
  anonymous().send(Server.reset.set_password(mailed_code(name, since), "a-password"))
}

test "an address that's invited under another name is refused, and its link still works" {
  play(() => {
    the = Cast()
    (ben, since) = (the.add_child("Ben").child_id, after_earlier_mail())
    expect invite_by_form(the, the.maya, "Grandma Jo", "jo@example.com") is none
    for place in [some(the.maya), some(ben), none] {
      expect invite_by_form(the, place, "Grandpa Al", "JO@example.com")
        == "That address is already invited as Grandma Jo."
    }

    expect guardians_of(the, the.maya) == ["Dana", "Sam", "Grandma Jo"]
    expect guardians_of(the, ben).is_empty() and mail_since(since).size == 1
    accept("jo", since)
    expect signed_in("jo").send(Server.account.me()).name == "Grandma Jo"
  })
}

test "an address is invited again under its saved name, and a refused form sends nothing" {
  play(() => {
    the = Cast()
    (ben, since) = (the.add_child("Ben").child_id, after_earlier_mail())
    expect invite_by_form(the, the.maya, "Grandma Jo", "jo@example.com") is none
    expect mail_since(since).size == 1
    expect invite_by_form(the, the.maya, "Grandma Jo", "jo@example.com")
      == "Grandma Jo is already one of Maya's guardians."
    expect mail_since(since).size == 1

    expect invite_by_form(the, ben, "grandma jo ", "jo@example.com") is none
    expect guardians_of(the, the.maya) == ["Dana", "Sam", "Grandma Jo"]
    expect guardians_of(the, ben) == ["Grandma Jo"] and mail_since(since).size == 2

    tab = the.office.open_tab("/people")
    tab.click("Change jo@example.com")
    tab.click("Send a new link")
    expect mail_since(since).size == 3
    accept("jo", since)
    expect signed_in("jo").send(Server.account.me()).name == "Grandma Jo"
  })
}

test "once its name is edited, an invitation goes by the new one" {
  play(() => {
    the = Cast()
    id = the.office.send(Server.people.invite("Jo", "jo@example.com", :guardian))
    _ = the.office.send(Server.people.rename(id, Edit.of("Jo", "Grandma Jo")))
    expect invite_by_form(the, the.maya, "Jo", "jo@example.com")
      == "That address is already invited as Grandma Jo."
    expect invite_by_form(the, the.maya, "Grandma Jo", "jo@example.com") is none
  })
}

test "if two names are invited at one address at once, only one is saved and emailed" {
  play(() => {
    the = Cast()
    (typed, since) = (["Jo", "Al"], after_earlier_mail())
    racing = typed.map(name => {
      the.office.new_call(Server.guardians.invite(the.maya, name, "jo@example.com", Contact {}))
    })

    statuses = tasks.map_index(2, i => racing[i].send().status())
    expect statuses.sorted() == [200, 400] and mail_since(since).size == 1
    expect guardians_of(the, the.maya)
      == ["Dana", "Sam", if statuses[0] == 200 { "Jo" } else { "Al" }]
  })
}

test "an invitation for a child who doesn't exist adds nobody" {
  play(() => {
    (the, since) = (Cast(), after_earlier_mail())
    before = records()
    inviting = Server.guardians.invite("no-such-child", "Jo", "jo@example.com", Contact {})
    expect the.office.send(inviting) fails e and e.kind is :not_found
    expect mail_since(since).size == 0 and records() == before
  })
}

// ## Any series of invitations

// Each is what's typed, and a number that it shares with the other spellings of the same name.
const names: List<(Text, Int)> = [("Zoë B", 0), (" ZOË b ", 0), ("Zoë  B", 1), ("Al", 2)]

type Name = Int where 0 <= it < names.size
type Place = under_people | for_maya | for_ben
type Step = invite(Place, Name, is_in_capitals: Bool) | withdraw | toggle_disabled | accept | expire
type Steps = List<Step> where it.size <= 8

// Whoever has the one address that the steps use.
data Holder {
  id: Text,
  name: Name,
  places: List<Place> = [],
  since_link: Checkpoint?,  // This is none if their latest link has ended.
  has_accepted: Bool = false,
  is_disabled: Bool = false,
}

fn expected_refusal(holder: Holder?, place: Place, name: Name) -> Text? {
  known = try holder
  saved_name = names[known.name].0.trim()
  if not known.has_accepted and names[known.name].1 != names[name].1 {
    "That address is already invited as {saved_name}."
  } else if known.has_accepted or known.is_disabled {
    "That name or email address already has an account."
  } else if place is not :under_people and known.places.has(place) {
    "{saved_name} is already one of {if place is :for_maya { "Maya" } else { "Ben" }}'s guardians."
  } else {
    none
  }
}

// The accounts' own tables have each link and its expiry.
fn records() -> List<List<scenarios.StoredRow>> {
  ["people", "children", "kit_people", "kit_pending"].map(table => scenarios.stored_rows(table))
}

test "an invitation never renames anyone, and a refused one changes nothing" (steps: Steps) {
  set_time_limit(5m)
  play(() => {
    var the = Cast()
    ben = the.add_child("Ben").child_id
    var holder: Holder? = none
    for step in [Step.invite(:for_maya, 0, false)] + steps {
      match step {
        :invite(place, name, is_in_capitals) => {
          (since, before) = (after_earlier_mail(), records())
          child_id: Text? = match place {
            :under_people => none
            :for_maya => the.maya
            :for_ben => ben
          }

          email = if is_in_capitals and holder is not none {
            "JO@example.com"
          } else {
            "jo@example.com"
          }

          refusal = invite_by_form(the, child_id, names[name].0, email)
          expect refusal
            == expected_refusal(holder, place, name).map(it => it.words().list().join(" "))
          if refusal is not none {
            expect mail_since(since).size == 0 and records() == before
            continue
          }

          var known = holder
            else Holder { id: people.id_of(the.office, "jo"), name, since_link: none }
          (known.since_link, known.places) = (since, known.places + [place])
          expect mail_since(since).size == 1
          if child_id is some(id) {
            expect the.office.send(Server.guardians.list(id)).any(it => it.id == known.id)
          }

          holder = known
        }
        :withdraw => if holder is some(known) and not known.has_accepted {
          the.office.send(Server.people.withdraw(known.id))
          holder = none
        }
        :toggle_disabled => if edit holder is some(known) {
          (known.is_disabled, known.since_link) = (not known.is_disabled, none)
          the.office.send(Server.people.set_disabled(known.id, known.is_disabled))
        }
        :accept => if edit holder is some(known) and known.since_link.take() is some(since) {
          accept("jo", since)
          known.has_accepted = true
        }
        :expire => {
          scenarios.move_clock(24h * 8)
          the.office = signed_in("Olive")  // A session runs out too.
          if edit holder is some(known) { known.since_link = none }
        }
      }

      listed = the.office.send(Server.people.list()).first_where(it => it.email == "jo@example.com")
      expect listed?.name == holder.map(it => names[it.name].0)
    }
  })
}
