// One child's guardians and schedule, for the office.
import editing { Draft }
import icons { Icon }
import time { Date }
import ../../src/account
import ../../src/children { Profile }
import ../../src/guardians
import ../../src/schedule
import ./guardian_list { GuardianList }
import ./layout { Shell }
import ./parts { Field, FormButtons, Modal }
import ./pattern_editor { PatternEditor }
import ./swap_calendar { SwapCalendar }

view ChildScreen(id: Text, edit from: Date? = none) at "/children/{id}" in Shell {
  live me = await Server.account.me()
  live profile = await Server.children.get(id)
  live adults = await Server.guardians.list(id)
  live pattern = await Server.schedule.pattern(id)
  live calendar = await Server.schedule.calendar(id, @from)
  var is_editing = false

  <title>{@profile.name}</title>
  <header>
    <hgroup>
      <h1>{@profile.name}</h1>
      <p>
        if @profile.has_left { "Has left the school" } else { {@profile.group} }
      </p>
    </hgroup>
    <button class="ghost" on.click={@is_editing = true}>
      <Icon name={icons.pencil}/>"Edit details"
    </button>
  </header>
  <GuardianList child_id={id} adults={@adults}/>
  if not @adults.is_empty() {
    <SwapCalendar
      child_id={id}
      calendar={@calendar}
      adults={@adults}
      today={@me.today}
      from={edit @from}
    />
    <PatternEditor child_id={id} pattern={@pattern} adults={@adults} today={@me.today}/>
  }
  if @is_editing {
    <ProfileEditor id={id} profile={@profile} on.close={@is_editing = false}/>
  }
}

view ProfileEditor(id: Text, profile: Profile, on.close) {
  var draft = Draft.of(profile)

  <Modal title="Child's details" on.close={on.close()}>
    <form
      edits={edit @draft}
      key={id}
      on.submit={
        await Server.children.update(id, form)
        on.close()
      }
    >
      <Field label="Child's name" value={edit @draft.name} required/>
      <Field label="Group or class (optional)" value={edit @draft.group}/>
      <label>
        <input type="checkbox" checked={edit @draft.has_left}/>"They have left the school"
      </label>
      <FormButtons submit="Save" on.cancel={on.close()}/>
    </form>
  </Modal>
}
