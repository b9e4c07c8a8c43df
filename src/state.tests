// These tests break each rule on purpose. The mutations never do, so nothing else would notice if a
// rule were weakened or removed.
import ../share/figures { sample }

fn owned_by(owner_id: Str, name: Name, figures: Figures = sample()) -> Instrument {
  Instrument { owner_id, name, description: "", figures }
}

fn on_top(owner_id: Str, name: Name, figures: Figures = sample()) -> Instrument {
  Instrument { ..owned_by(owner_id, name, figures), deck_id: "top" }
}

const camera_figures = sample(heat: 5, noise_tolerance: 5)

const entering = Event {
  at: Moment.epoch(),
  actor_id: "ann",
  what: :entered,
  instrument_id: "drill",
  instrument_name: "Drill",
  deck_id: none,
  deck_name: "",
  cleared: 0,
}

fn message_for(owner_id: Str) -> Private<Message> {
  Private(owner_id, Message { author_id: owner_id, text: "Hello", at: Moment.epoch() })
}

fn answer(edit db: State, id: Str, given: Answer) {
  _ = db.decks.update("top", deck => { deck.answers[id] = given })
}

// Adds the deck if there isn't one.
fn set_limit(edit db: State, id: Str, mass_limit: Mass) {
  deck = db.decks.get(id) else Deck { name: "New", mass_limit }
  db.decks.put(id, Deck { ..deck, mass_limit })
}

fn set_features(edit db: State, has: Features) {
  _ = db.decks.update("top", deck => { deck.features = has })
}

// Saves an instrument, and reopens the top deck as a mutation would.
fn put_and_reopen(edit db: State, id: Str, instrument: Instrument) {
  db.instruments.put(id, instrument)
  db.decks.put("top", Deck { name: "Top", mass_limit: 30, round: 1 })
}

fn withdraw_drill(edit db: State) {
  db.instruments.remove("drill")
  db.messages.remove(("drill", 0))
}

// Returns the rule that stops `user_id` from making this edit, or "" if none does. Ann's drill is
// on no deck, and Bo's camera is on the top one.
fn broken_rule(user_id: Str, role: Role = :customer, make_edit: fn(edit State)) -> Text {
  broken_rule_from(usual_state(), user_id, role, make_edit)
}

fn usual_state() -> State {
  var before = State {}
  before.instruments.insert("drill", owned_by("ann", "Drill"))
  before.decks.insert("top", Deck { name: "Top", mass_limit: 30 })
  before.instruments.insert("camera", on_top("bo", "Camera", camera_figures))
  answer(edit before, "camera", :accepted)
  before.events.insert("first", entering)
  before.messages.insert(("drill", 0), message_for("ann"))
  before
}

fn broken_rule_from(before: State, user_id: Str, role: Role, make_edit: fn(edit State)) -> Text {
  var after = copy before, tx = saved_state.fake_tx(user_id, Moment.epoch(), role.rank())
  make_edit(edit after)
  saved_state.run_rules(before, after, edit tx)
  if tx.broken_rule is some(rule) { "{rule.text()}" } else { "" }
}

test "only staff can set someone else's name" {
  expect broken_rule("ann", db => db.names.put("ann", "Ann")) == ""
  expect broken_rule("bo", :engineer, db => db.names.put("ann", "Ann")) == ""
  expect broken_rule("bo", db => db.names.put("ann", "Ann"))
    == "only staff can set someone else's name"
}

test "only its customer can enter or edit an instrument" {
  rule = "only its customer can enter or edit an instrument"
  id = each("drill", "new")
  expect broken_rule("ann", db => db.instruments.put(id, owned_by("ann", "Auger"))) == ""
  expect broken_rule(
    "bo",
    each(Role.customer, Role.admin),
    db => db.instruments.put(id, owned_by("ann", "Auger")),
  ) == rule
  expect broken_rule("bo", db => db.instruments.put("drill", owned_by("bo", "Drill"))) == rule
}

test "only an engineer can set up a deck" {
  rule = "only an engineer can set up a deck"
  id = each("top", "new")
  expect broken_rule("eve", :engineer, db => set_limit(edit db, id, 99)) == ""
  expect broken_rule("ann", db => set_limit(edit db, id, 99)) == rule
  expect broken_rule("ann", db => db.decks.remove("top")) == rule
  expect broken_rule("eve", :engineer, db => set_features(edit db, features.sky)) == ""
  expect broken_rule("ann", db => set_features(edit db, features.sky)) == rule
}

test "only an engineer can put an instrument on a deck" {
  drill = on_top("ann", "Drill")
  expect broken_rule("eve", :engineer, db => put_and_reopen(edit db, "drill", drill)) == ""
  expect broken_rule("ann", db => put_and_reopen(edit db, "drill", drill))
    == "only an engineer can put an instrument on a deck"
}

test "a deck's group is within every limit" {
  rule = "a deck's group is within every limit"
  drill = on_top(
    "ann",
    "Drill",
    each(sample(mass: 20.1), sample(noise: 5.1), sample(heat_tolerance: 4.9)),
  )
  expect broken_rule("ann", :engineer, db => put_and_reopen(edit db, "drill", drill)) == rule
  expect broken_rule(
    "bo",
    db => put_and_reopen(edit db, "camera", on_top("bo", "Camera", sample(mass: 31))),
  ) == rule

  adrift = Instrument { ..owned_by("ann", "Drill"), deck_id: "nowhere" }
  expect broken_rule("eve", :engineer, db => db.instruments.put("drill", adrift)) == rule
}

test "only its customer can change an instrument's needs" {
  needy = Instrument { ..owned_by("ann", "Drill"), needs: features.sky }
  expect broken_rule("ann", db => db.instruments.put("drill", needy)) == ""
  expect broken_rule(
    "bo",
    each(Role.customer, Role.admin),
    db => db.instruments.put("drill", needy),
  ) == "only its customer can enter or edit an instrument"
}

test "no instrument is on a deck that doesn't suit it" {
  rule = "a deck's group has its terms met"
  camera = Instrument { ..on_top("bo", "Camera", camera_figures), needs: features.sky }
  drill = Instrument { ..on_top("ann", "Drill"), needs: features.ground }
  expect broken_rule("bo", db => db.instruments.put("camera", camera)) == rule
  expect broken_rule("ann", :engineer, db => put_and_reopen(edit db, "drill", drill)) == rule

  var before = usual_state()
  set_features(edit before, features.views)
  before.instruments.put("camera", camera)
  expect broken_rule_from(before, "eve", :engineer, db => set_features(edit db, features.sky)) == ""
  expect broken_rule_from(before, "eve", :engineer, db => set_features(edit db, features.ground))
    == "a deck keeps the features that are needed there"
}

fn set_list(edit db: State, id: Str, listed: List<Text>) {
  _ = db.instruments.update(id, it => { it.apart_from = listed })
}

// Bo's camera lists Ann's drill.
fn with_list() -> State {
  var db = usual_state()
  set_list(edit db, "camera", ["drill"])
  db
}

test "only its customer or a withdrawal changes a list" {
  rule = "only its customer or a withdrawal changes a list"
  role = each(Role.customer, Role.admin)
  expect broken_rule("bo", db => set_list(edit db, "camera", ["drill"])) == ""
  expect broken_rule("ann", role, db => set_list(edit db, "camera", ["drill"])) == rule
  expect broken_rule_from(with_list(), "ann", role, db => set_list(edit db, "camera", [])) == rule
  expect broken_rule_from(with_list(), "ann", role, db => {
    withdraw_drill(edit db)
    set_list(edit db, "camera", [])
  }) == ""
}

test "a list names just other instruments that are still there" {
  rule = "a list names just other instruments that are still there"
  expect broken_rule("ann", db => set_list(edit db, "drill", [each("drill", "gone")])) == rule
  expect broken_rule_from(with_list(), "ann", :customer, db => withdraw_drill(edit db)) == rule
}

test "no instrument shares a deck with one that it lists, whichever came first" {
  rule = "a deck's group has its terms met"
  drill = on_top("ann", "Drill")
  expect broken_rule_from(
    with_list(),
    "eve",
    :engineer,
    db => put_and_reopen(edit db, "drill", drill),
  ) == rule

  var together = usual_state()
  together.instruments.put("drill", drill)
  expect broken_rule_from(together, "bo", :customer, db => set_list(edit db, "camera", ["drill"]))
    == rule
}

test "twins each count toward their deck's load, and another deck's instruments don't" {
  var db = State {}
  set_limit(edit db, "top", 21)
  set_limit(edit db, "side", 10)
  db.instruments.insert("a", on_top("ann", "A", sample(mass: 1)))
  db.instruments.insert("b", on_top("ann", "B"))
  db.instruments.insert("twin", on_top("ann", "Twin"))
  db.instruments.insert("other", Instrument { ..owned_by("ann", "Other"), deck_id: "side" })
  expect db.broken_deck() is none
  set_limit(edit db, "top", 20.9)
  expect db.broken_deck() == "top"
}

test "a deck isn't weakened or removed under its load" {
  rule = "a deck isn't weakened or removed under its load"
  expect broken_rule("eve", :engineer, db => set_limit(edit db, "top", 9.9)) == rule
  expect broken_rule("eve", :engineer, db => db.decks.remove("top")) == rule
}

test "only its customer can answer for an instrument" {
  rule = "only its customer can answer for an instrument"
  expect broken_rule("bo", db => answer(edit db, "camera", :concerned)) == ""
  expect broken_rule(
    "ann",
    each(Role.customer, Role.admin),
    db => answer(edit db, "camera", :concerned),
  ) == rule
  expect broken_rule("ann", db => answer(edit db, "drill", :accepted)) == rule
}

test "staff can't enter an instrument" {
  expect broken_rule(
    "eve",
    each(Role.engineer, Role.admin),
    db => db.instruments.put("new", owned_by("eve", "Auger")),
  ) == "staff can't enter an instrument"
}

test "staff can't answer" {
  role = each(Role.engineer, Role.admin)
  expect broken_rule("bo", role, db => answer(edit db, "camera", :concerned))
    == "staff can't answer"
  expect broken_rule("bo", role, db => set_limit(edit db, "top", 99)) == ""
}

test "an answer is only erased by a new round" {
  expect broken_rule("ann", each(Role.customer, Role.admin), db => {
    _ = db.decks.update("top", deck => deck.answers.clear())
  }) == "an answer is only erased by a new round"
}

test "only a changed group starts a new round" {
  (id, changed) = each(
    ("camera", on_top("bo", "Renamed", camera_figures)),
    ("elsewhere", owned_by("bo", "Mirror")),
  )
  expect broken_rule(
    "bo",
    each(Role.customer, Role.admin),
    db => put_and_reopen(edit db, id, changed),
  ) == "only a changed group starts a new round"
}

test "a deck's round never goes back" {
  expect broken_rule("ann", each(Role.customer, Role.admin), db => {
    _ = db.decks.update("top", deck => { deck.round -= 1 })
  }) == "a deck's round never goes back"
}

test "new figures or companions clear a deck's answers" {
  rule = "new figures or companions clear a deck's answers"
  (id, changed) = each(
    ("camera", on_top("bo", "Camera")),
    ("camera", owned_by("bo", "Camera", camera_figures)),
    ("drill", on_top("ann", "Drill")),
  )
  expect broken_rule("bo", :engineer, db => put_and_reopen(edit db, id, changed)) == ""
  expect broken_rule("bo", :engineer, db => db.instruments.put(id, changed)) == rule
  expect broken_rule("bo", :engineer, db => {
    db.instruments.put(id, changed)
    _ = db.decks.update("top", deck => { deck.round += 1 })
  }) == rule

  expect broken_rule("bo", db => db.instruments.remove("camera")) == rule
}

fn keep_concern(edit db: State, id: Str) {
  _ = db.decks.update("top", deck => { deck.earlier_concerns.add(id) })
}

// Bo has a concern about the top deck, from this round or an earlier one.
fn with_concern(is_earlier: Bool) -> State {
  var db = usual_state()
  answer(edit db, "camera", :concerned)
  if is_earlier {
    db.decks.put("top", Deck { name: "Top", mass_limit: 30 })
    keep_concern(edit db, "camera")
  }

  db
}

test "a concern stays until its customer answers again, or it leaves" {
  rule = "a concern stays until its customer answers again, or it leaves"
  before = with_concern(each(false, true))
  expect broken_rule_from(before, "eve", :admin, db => {
    put_and_reopen(edit db, "drill", on_top("ann", "Drill"))
    keep_concern(edit db, "camera")
  }) == ""

  expect broken_rule_from(
    before,
    "eve",
    :admin,
    db => put_and_reopen(edit db, "drill", on_top("ann", "Drill")),
  ) == rule
  expect broken_rule_from(
    before,
    "bo",
    :customer,
    db => put_and_reopen(edit db, "camera", on_top("bo", "Camera")),
  ) == rule
}

test "an earlier concern is one that was raised there" {
  expect broken_rule("ann", db => keep_concern(edit db, each("camera", "drill")))
    == "an earlier concern is one that was raised there"
}

test "a concern ends when its instrument leaves the deck" {
  (before, camera) = (with_concern(each(false, true)), owned_by("bo", "Camera", camera_figures))
  expect broken_rule_from(before, "eve", :engineer, db => put_and_reopen(edit db, "camera", camera))
    == ""
  expect broken_rule_from(before, "eve", :engineer, db => {
    put_and_reopen(edit db, "camera", camera)
    keep_concern(edit db, "camera")
  }) == "a concern ends when its instrument leaves the deck"
}

test "a customer can't move or withdraw another's instrument" {
  rule = "a customer can't move or withdraw another's instrument"
  expect broken_rule("ann", db => withdraw_drill(edit db)) == ""
  expect broken_rule("eve", :engineer, db => withdraw_drill(edit db)) == ""
  expect broken_rule("bo", db => db.instruments.remove("drill")) == rule
  expect broken_rule(
    "ann",
    db => put_and_reopen(edit db, "camera", owned_by("bo", "Camera", camera_figures)),
  ) == rule
}

test "the history is never rewritten" {
  rule = "the history is never rewritten"
  expect broken_rule("ann", db => db.events.put("second", entering)) == ""
  expect broken_rule("ann", :admin, db => db.events.put("first", Event { ..entering, cleared: 1 }))
    == rule
  expect broken_rule("ann", :admin, db => db.events.remove("first")) == rule
}

test "a customer can't touch another's messages" {
  rule = "a customer can't touch another's messages"
  expect broken_rule("ann", db => db.messages.put(("drill", 1), message_for("ann"))) == ""
  expect broken_rule("bo", db => db.messages.put(("drill", 1), message_for("ann"))) == rule
  expect broken_rule("bo", db => db.messages.remove(("drill", 0))) == rule
}

test "a message belongs to its instrument's customer" {
  expect broken_rule("eve", :engineer, db => db.messages.put(("camera", 0), message_for("bo")))
    == ""
  id = each("drill", "gone")
  expect broken_rule("eve", :engineer, db => db.messages.put((id, 1), message_for("bo")))
    == "a message belongs to its instrument's customer"
}

test "an instrument's messages go with it" {
  expect broken_rule("ann", db => db.instruments.remove("drill"))
    == "an instrument's messages go with it"
}
