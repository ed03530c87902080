// The dialogs that add a guardian to a child, and edit how to reach one.
import editing { Draft }
import text_search
import widgets/combobox { Option }
import widgets/tabs
import ../../src/guardians { Contact, ListedGuardian }
import ../../src/people
import ./parts { Field, FormButtons, Modal }

table Source | label: Str {
  invitation | "Invite someone new"
  account    | "Has an account"
}

pub view NewGuardian(child_id: Text, on.close) {
  var source = Source.invitation

  <Modal title="New guardian" on.close={on.close()}>
    <tabs.Tabs
      id="source"
      aria-label="Who to add"
      items={Source.all}
      selected={@source}
      on.select={@source = value}
    >
      view label(tab) { {tab.label} }
    </tabs.Tabs>
    <tabs.Panel id="source">
      match @source {
        :invitation => <ByInvitation child_id={child_id} on.close={on.close()}/>
        :account => <ByAccount child_id={child_id} on.close={on.close()}/>
      }
    </tabs.Panel>
  </Modal>
}

view ByInvitation(child_id: Text, on.close) {
  <form
    on.submit={
      await Server.guardians.invite(child_id, form)
      on.close()
    }
  >
    <Field label="Their name" name="name" required autocomplete="off"/>
    <Field label="Their email" name="email" type="email" required autocomplete="off"/>
    <ContactFields/>
    <FormButtons submit="Invite and add" on.cancel={on.close()}/>
  </form>
}

view ByAccount(child_id: Text, on.close) {
  live everyone = Server.people.list()
  var typed = ""
  live options = (@everyone else [])
    .map(person => Option { value: person.id, label: "{person.name} ({person.email})" })
    .filter(option => text_search.contains(option.label, @typed))

  <form
    on.submit={
      // allow(unchecked-edit): This only adds a guardian, and refuses one who is there already.
      await Server.guardians.add(child_id, form)
      on.close()
    }
  >
    <label>
      "Name or email"
      <combobox.SearchableSelect
        name="person_id"
        options={@options}
        required
        on.search={@typed = value}
      />
    </label>
    <ContactFields/>
    <FormButtons submit="Add" on.cancel={on.close()}/>
  </form>
}

view ContactFields() {
  <Field label="Relation (optional)" name="relation" placeholder="Mom, Dad, Grandpa…"/>
  <Field label="Phone (optional)" name="phone" type="tel" autocomplete="off"/>
}

pub view ContactEditor(child_id: Text, adult: ListedGuardian, on.close) {
  var draft = Draft.of(adult.contact)

  <Modal title="How to reach {adult.name}" on.close={on.close()}>
    <form
      edits={edit @draft}
      key={adult.id}
      on.submit={
        await Server.guardians.update(child_id, adult.id, form)
        on.close()
      }
    >
      <Field label="Relation (optional)" value={edit @draft.relation}/>
      <Field label="Phone (optional)" type="tel" value={edit @draft.phone}/>
      <FormButtons submit="Save" on.cancel={on.close()}/>
    </form>
  </Modal>
}
