// These tests break each rule on purpose. The mutations never do, so nothing else would notice if a
// rule were weakened or removed.
import ../share/figures { sample }

fn owned_by(owner_id: Str, name: Name, figures: Figures = sample()) -> Instrument {
  Instrument { owner_id, name, description: "", figures }
}

// Returns the rule that stops `user_id` from making this edit, or "" if none does. Ann has a drill.
fn broken_rule(user_id: Str, role: Role = :customer, make_edit: fn(edit State)) -> Text {
  var before = State {}
  before.instruments.insert("drill", owned_by("ann", "Drill"))
  before.decks.insert("top", Deck { name: "Top", mass_limit: 30 })
  var after = copy before, tx = saved_state.fake_tx(user_id, Moment.epoch(), role.rank())
  make_edit(edit after)
  saved_state.run_rules(before, after, edit tx)
  if tx.broken_rule is some(rule) { "{rule.text()}" } else { "" }
}

test "only staff can set someone else's name" {
  expect broken_rule("ann", db => db.names.put("ann", "Ann")) == ""
  expect broken_rule("bo", :engineer, db => db.names.put("ann", "Ann")) == ""
  expect broken_rule("bo", db => db.names.put("ann", "Ann"))
    == "only staff can set someone else's name"
}

test "only its customer can enter or edit an instrument" {
  rule = "only its customer can enter or edit an instrument"
  id = each("drill", "new")
  expect broken_rule("ann", db => db.instruments.put(id, owned_by("ann", "Auger"))) == ""
  expect broken_rule(
    "bo",
    each(Role.customer, Role.admin),
    db => db.instruments.put(id, owned_by("ann", "Auger")),
  ) == rule
  expect broken_rule("bo", db => db.instruments.put("drill", owned_by("bo", "Drill"))) == rule
}

test "only an engineer can set up a deck" {
  rule = "only an engineer can set up a deck"
  (id, deck) = (each("top", "new"), Deck { name: "Top", mass_limit: 99 })
  expect broken_rule("eve", :engineer, db => db.decks.put(id, deck)) == ""
  expect broken_rule("ann", db => db.decks.put(id, deck)) == rule
  expect broken_rule("ann", db => db.decks.remove("top")) == rule
}
