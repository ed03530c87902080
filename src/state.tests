// These tests break each rule in `State.rules` on purpose. The mutations never do, so nothing else
// would notice if a rule were weakened or removed.

fn is_allowed(user_id: Str, role: Role, make_edit: fn(edit State)) -> Bool {
  before = State {}
  var after = copy before, tx = saved_state.fake_tx(user_id, Moment.epoch(), role.rank)
  make_edit(edit after)
  saved_state.run_rules(before, after, edit tx)
  tx.broken_rule is none
}

test "only the office changes the records" {
  role = each(Role.all)
  is_office = role is :office | :admin
  leo = Child { name: "Leo" }
  expect is_allowed("someone", role, db => db.children.put("leo", leo)) == is_office
}

test "only the office changes another's account" {
  ann = Person { name: "Ann" }
  expect is_allowed("ann", :guardian, db => db.people.put("ann", ann))
  expect is_allowed("olive", :office, db => db.people.put("ann", ann))
  expect not is_allowed("bo", each(:guardian, :teacher), db => db.people.put("ann", ann))
}
