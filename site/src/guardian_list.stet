// A child's guardians, with the buttons that change them.
import icons { Icon }
import widgets/dialog
import widgets/menus
import ../../src/guardians { ListedGuardian }
import ./guardian_forms { ContactEditor, NewGuardian }

// Each guardian has a color, which marks their days wherever a schedule is drawn. Nobody is 0.
pub fn color_of(adults: [ListedGuardian], id: Text?) -> Int {
  if adults.first_where(adult => id == adult.id) is some(found) {
    found.position % 6 + 1
  } else {
    0
  }
}

pub view GuardianList(child_id: Text, adults: List<ListedGuardian>) {
  var is_adding = false

  <section>
    <header>
      <h2>"Guardians"</h2>
      <button class.primary={adults.is_empty()} on.click={@is_adding = true}>
        <Icon name={icons.user_plus}/>
        "Add a guardian"
      </button>
    </header>
    if adults.is_empty() {
      <p class="empty">
        "Add the adults who look after this child, and then give them their days."
      </p>
    }
    <ul class="guardians">
      for adult in adults {
        <GuardianCard child_id={child_id} adult={adult} color={color_of(adults, adult.id)}/>
      }
    </ul>
    if @is_adding {
      <NewGuardian child_id={child_id} on.close={@is_adding = false}/>
    }
  </section>
}

view GuardianCard(child_id: Text, adult: ListedGuardian, color: Int) {
  live details = [adult.contact.relation, adult.contact.phone].filter(part => not part.is_blank())
  var is_editing = false

  action remove() {
    skip if running

    detail = "They'll lose sight of this child's notes, and their days will have nobody until you give them to someone else."
    if await dialog.confirm(
      "Remove {adult.name}?",
      detail: detail,
      accept: "Remove",
      is_destructive: true,
    ) {
      await Server.guardians.remove(child_id, adult.id)
    }
  }

  <li class="adult-{color}">
    <div>
      <strong>{adult.name}</strong>
      <small>{@details.join(" · ")}</small>
      if not adult.can_sign_in { <span class="badge danger">"Can't sign in"</span> }
    </div>
    <menus.Menu class="ghost icon small" aria-label="Change {adult.name}">
      view label() { <Icon name={icons.ellipsis}/> }
      <menus.MenuItem on.click={@is_editing = true}>"Edit contact details"</menus.MenuItem>
      <menus.MenuItem on.click={remove()}>"Remove as guardian"</menus.MenuItem>
    </menus.Menu>
    if @is_editing {
      <ContactEditor child_id={child_id} adult={adult} on.close={@is_editing = false}/>
    }
  </li>
}
