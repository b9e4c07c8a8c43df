import random
import ./features { Features, ground, ground_and_shade, sky, views }
import ./figures { Amount, Figures, Mass, modest, sample }
import ./lander { Answer, Deck }

fn instrument(
  id: Str,
  figures: Figures,
  deck_id: Text? = none,
  answer: Answer? = none,
  needs: Features = Features {},
) -> Instrument {
  Instrument { id, name: "Instrument", figures, deck_id, answer, needs }
}

// Copies of an instrument, whose ids end in 0, 1 and so on.
fn several(count: Size, like: Instrument) -> List<Instrument> {
  List.filled_by(count, i => Instrument { ..like, id: "{like.id} {i}" })
}

fn with_two_decks(instruments: [Instrument]) -> Lander {
  Lander {
    decks: [
      Deck { id: "big", name: "Big", mass_limit: 20 },
      Deck { id: "small", name: "Small", mass_limit: 10 },
    ],
    instruments,
  }
}

test "each scope disturbs no more than it says" {
  var lander =
    with_two_decks([instrument("camera", sample(), "big"), instrument("drill", sample(mass: 15))])
  swap: List<Move> = [
    Move { instrument_id: "camera", to: "small" },
    Move { instrument_id: "drill", to: "big" },
  ]
  expect suggest(lander, [], :gaps) == Suggestion { moves: [], left_out: 1, is_best: true }
  expect suggest(lander, [], :open_decks).moves == swap

  lander.instruments[0].answer = :accepted
  expect suggest(lander, [], :open_decks).moves.is_empty()
  expect suggest(lander, [], :all_decks).moves == swap
}

test "a search that's cut short says so, and still gives its best plan" {
  lander = with_two_decks(several(30, instrument("probe", sample(3))))
  found = suggest(lander, [], :gaps, max_tries: 200)
  expect not found.is_best and found.left_out == 21 and works(plan.preview(lander, found.moves))
}

// The camera has accepted the top deck, which it shares with the mirror. The probe has no deck.
fn with_probe(mirror_answer: Answer?, side_limit: Mass = 40) -> Lander {
  Lander {
    decks: [
      Deck { id: "top", name: "Top", mass_limit: 40 },
      Deck { id: "side", name: "Side", mass_limit: side_limit },
    ],
    instruments: [
      instrument("camera", modest(), "top", :accepted),
      instrument("mirror", modest(), "top", mirror_answer),
      instrument("probe", modest()),
    ],
  }
}

// Each suggested move, and how many acceptances they clear.
fn suggested(lander: Lander, scope: Scope) -> (Text, Int) {
  moves = suggest(lander, [], scope).moves
  said = moves.map(it => "{it.instrument_id} to {it.to else "none"}").sorted().join(", ")
  (said, plan.affected(lander, moves).acceptances())
}

test "an empty deck is used before one that's agreed, or partly accepted" {
  lander = with_probe(each(some(Answer.accepted), none))
  for scope in Scope.all { expect suggested(lander, scope) == ("probe to side", 0) }
}

test "an agreed deck is reopened if that places one more, but only when regrouping every deck" {
  lander = with_probe(:accepted, side_limit: 4)
  expect suggested(lander, :all_decks) == ("probe to top", 2)
  expect suggested(lander, each(Scope.gaps, Scope.open_decks)) == ("", 0)
}

test "of two agreed decks, the one with fewer acceptances is reopened" {
  var lander = with_probe(:accepted)
  lander.instruments.push(instrument("lamp", modest(), "side", :accepted))
  expect suggested(lander, :all_decks) == ("probe to side", 1)
}

fn works(lander: Lander) -> Bool { lander.groups().all(it => it.problems().is_empty()) }

// These are small enough that every limit is often met.
type Small = Int where 0 <= it <= 12
type Place = Int where 0 <= it <= 2

data Drawn {
  mass: Small,
  heat: Small,
  heat_tolerance: Small,
  noise: Small,
  noise_tolerance: Small,
  place: Place,
  answer: Answer?,
}

const places: List<Text?> = [none, "big", "small"]

// Everyone on the deck `agreed` has accepted, since drawn answers would seldom all do so.
fn drawn_lander(drawn: [Drawn], agreed: Place) -> Lander {
  var lander = with_two_decks([])
  for i, it in drawn {
    figures = sample(
      Amount.units(10 * it.mass + 10),
      Amount.units(4 * it.heat),
      Amount.units(10 * it.heat_tolerance),
      Amount.units(4 * it.noise),
      Amount.units(10 * it.noise_tolerance),
    )
    lander.instruments.push(instrument("{i}", figures, places[it.place]))
    if not works(lander) { lander.instruments[i].deck_id = none }
    if lander.instruments[i].deck_id is not none {
      lander.instruments[i].answer = if it.place == agreed { :accepted } else { it.answer }
    }
  }

  lander
}

fn may_uproot(lander: Lander, placed: Instrument, scope: Scope) -> Bool {
  match scope {
    :gaps => false
    :open_decks => not is_settled(lander, placed.deck_id)
    :all_decks => true
  }
}

fn is_settled(lander: Lander, deck_id: Text?) -> Bool {
  aboard = lander.instruments.filter(it => it.deck_id == deck_id)
  not aboard.is_empty() and aboard.all(it => it.answer is some(:accepted))
}

// How many instruments have no deck, how many were uprooted, and how many acceptances were cleared.
// It's none if a deck doesn't work, if someone has lost their place, or if the scope doesn't allow
// one of the moves.
fn score(was: Lander, now: Lander, scope: Scope) -> (Int, Int, Int)? {
  if not works(now) { return none }
  var uprooted = 0
  for i, it in was.instruments {
    to = now.instruments[i].deck_id
    if to == it.deck_id { continue }
    if to is none or (scope is not :all_decks and is_settled(was, to)) { return none }
    if it.deck_id is none { continue }
    if not may_uproot(was, it, scope) { return none }
    uprooted += 1
  }

  cleared = was.instruments.count(it => {
    it.answer is some(:accepted) and ids_on(was, it.deck_id) != ids_on(now, it.deck_id)
  })

  (now.unplaced().size, uprooted, cleared)
}

fn ids_on(lander: Lander, deck_id: Text?) -> List<Text> {
  lander.instruments.filter(it => it.deck_id == deck_id).map(it => it.id)
}

fn every_layout(lander: Lander) -> List<Lander> {
  choices: List<Text?> = [none] + lander.decks.map(it => some(it.id))
  count = Int(choices.size)
  List.filled_by(count.pow(lander.instruments.size), number => {
    var layout = copy lander
    for i in 0..layout.instruments.size {
      layout.instruments[i].deck_id = choices[number / count.pow(i) % count]
    }

    layout
  })
}

fn best_score(lander: Lander, scope: Scope) -> (Int, Int, Int)? {
  every_layout(lander).filter_map(layout => score(lander, layout, scope)).min()
}

test "a suggestion is as good as the best of every possible layout" (
  drawn: [Drawn; 5],
  agreed: Place,
) {
  lander = drawn_lander(drawn, agreed)
  for scope in Scope.all {
    found = suggest(lander, [], scope)
    planned = plan.preview(lander, found.moves)
    expect found.is_best and found.left_out == planned.unplaced().size
    expect score(lander, planned, scope) == best_score(lander, scope)
    expect plan.still_to_make(lander, found.moves) == found.moves
  }
}

test "wherever a search is cut short, its plan is allowed, and isn't wrongly called the best" (
  drawn: [Drawn; 5],
  agreed: Place,
  scope: Scope,
) {
  lander = drawn_lander(drawn, agreed)
  best = best_score(lander, scope)
  for max_tries in 0..30 {
    found = suggest(lander, [], scope, max_tries)
    planned = plan.preview(lander, found.moves)
    expect score(lander, planned, scope) is some((left_out, _, _)) and left_out == found.left_out
    expect not found.is_best or score(lander, planned, scope) == best
  }
}

type Light = Int where 1 <= it <= 6

// With just two decks, whatever moves changes both, so which to reopen is seldom a choice.
test "on three decks too, no other layout is better" (
  drawn: [(Light, Bool); 6],
  limits: [Light; 3],
) {
  var lander = Lander { decks: [], instruments: [] }
  for at, limit in limits {
    lander.decks.push(Deck { id: "{at}", name: "Deck", mass_limit: Amount.units(10 * limit + 30) })
  }

  for i, (mass, has_accepted) in drawn {
    lander.instruments.push(instrument("{i}", sample(Amount.units(10 * mass))))
    if i >= 4 { continue }
    lander.instruments[i].deck_id = "{i % 3}"
    if not works(lander) {
      lander.instruments[i].deck_id = none
    } else if has_accepted {
      lander.instruments[i].answer = :accepted
    }
  }

  for scope in Scope.all {
    planned = plan.preview(lander, suggest(lander, [], scope).moves)
    expect score(lander, planned, scope) == best_score(lander, scope)
  }
}

test "even in a search that's cut short, sparing acceptances costs no place and adds no move" (
  drawn: [Drawn; 5],
  agreed: Place,
) {
  lander = drawn_lander(drawn, agreed)
  var unanswered = copy lander
  for edit it in unanswered.instruments { it.answer = none }
  for max_tries in 0..30 {
    scores = [lander, unanswered].map(it => {
      score(lander, plan.preview(lander, suggest(it, [], :all_decks, max_tries).moves), :all_decks)
        else panic("that plan isn't allowed")
    })

    expect scores[0] <= scores[1]
  }
}

// ## Needs and lists

// The camera and the mirror have accepted the top deck. The drill needs what only the belly has.
fn with_drill() -> Lander {
  Lander {
    decks: [
      Deck { id: "top", name: "Top", mass_limit: 40, features: views },
      Deck { id: "belly", name: "Belly", mass_limit: 20, features: ground_and_shade },
    ],
    instruments: [
      instrument("camera", modest(), "top", :accepted),
      instrument("mirror", modest(), "top", :accepted),
      instrument("drill", modest(), needs: ground),
    ],
  }
}

test "an instrument goes to the deck that suits it, and is left out if none does" {
  var lander = with_drill()
  for scope in Scope.all { expect suggested(lander, scope) == ("drill to belly", 0) }
  lander.instruments[2].needs.sky_view = true
  for scope in Scope.all {
    expect suggest(lander, [], scope) == Suggestion { moves: [], left_out: 1, is_best: true }
  }
}

test "an instrument isn't put back beside one that it lists" {
  var lander = with_drill()
  lander.instruments[0] = Instrument { ..instrument("camera", modest()), apart_from: ["mirror"] }
  lander.instruments[1].answer = none
  for scope in Scope.all {
    expect suggested(lander, scope) == ("camera to belly, drill to belly", 0)
  }
}

test "regrouping every deck makes room where it's needed, and moves whoever lists the newcomer" {
  var lander = with_drill()
  lander.instruments.push(instrument("lamp", modest(16), "belly", :accepted))
  expect suggested(lander, :all_decks) == ("drill to belly, lamp to top", 3)
  expect suggested(lander, each(Scope.gaps, Scope.open_decks)) == ("", 0)
  lander.instruments[0].apart_from = ["lamp"]
  expect suggested(lander, :all_decks) == ("camera to belly, drill to belly, lamp to top", 3)
}

// Five decks with room for four each, of which just one has the ground.
fn with_scarce_deck(scarce: Int) -> Lander {
  decks = List.filled_by(5, at => Deck {
    id: "{at}",
    name: "Deck",
    mass_limit: 40,
    features: Features { ground_access: at == scarce },
  })

  Lander { decks, instruments: [] }
}

test "a scarce deck is saved for those that need it, wherever they come in the order" {
  var lander = with_scarce_deck(each(0..5))
  drills = several(4, instrument("drill", modest(10), needs: ground))
  others = several(16, instrument("probe", modest(10)))
  lander.instruments = if each(true, false) { drills + others } else { others + drills }
  for scope in Scope.all { expect outcome(lander, scope) == some((0, 0, 0)) }
}

fn outcome(lander: Lander, scope: Scope) -> (Int, Int, Int)? {
  score(lander, plan.preview(lander, suggest(lander, [], scope).moves), scope)
}

test "a scarce deck that others have filled is freed, with no more moves than that takes" {
  scarce = each(0..5)
  var lander = with_scarce_deck(scarce)
  lander.instruments = several(16, instrument("probe", modest(10)))
    + several(4, instrument("drill", modest(10), needs: ground))
  for i in 0..16 { lander.instruments[i].deck_id = "{(scarce + i / 4) % 5}" }
  expect outcome(lander, :gaps) == some((4, 0, 0))
  for scope in [Scope.open_decks, Scope.all_decks] {
    expect outcome(lander, scope) == some((0, 4, 0))
  }
}

test "those that are moved off a scarce deck go where they clear no acceptances" {
  var lander = with_scarce_deck(0)
  lander.instruments = several(8, instrument("probe", modest(10)))
    + several(18, instrument("chip", modest(1)))
    + several(4, instrument("drill", modest(10), needs: ground))
  for i in 0..26 {
    lander.instruments[i].deck_id = "{if i < 8 { i / 4 * 4 } else { 1 + i % 2 }}"
    if i >= 8 { lander.instruments[i].answer = :accepted }
  }

  expect outcome(lander, :all_decks) == some((0, 4, 0))
}

test "a scarce deck isn't saved for one instrument at the cost of several" {
  var lander = with_scarce_deck(each(0..5))
  lander.instruments =
    [instrument("crane", modest(40), needs: ground)] + several(20, instrument("probe", modest(10)))
  for scope in Scope.all { expect outcome(lander, scope) == some((1, 0, 0)) }
}

// There's a layout with every deck just full, since each instrument's terms are made from that.
test "a large lander with overlapping needs is filled, wherever its instruments start" (seed: u64) {
  var rng = random.new(seed), lander = with_scarce_deck(0)
  drawn_features = List.filled_by(25, _ => Features {
    sky_view: rng.below(2) == 0,
    earth_view: rng.below(2) == 0,
    ground_access: rng.below(2) == 0,
  })

  for at in 0..5 { lander.decks[at].features = drawn_features[20 + at] }
  for i in 0..20 {
    (has, wanted) = (copy lander.decks[i % 5].features, drawn_features[i])
    lander.instruments.push(instrument("{i}", modest(10), needs: Features {
      sky_view: has.sky_view and wanted.sky_view,
      earth_view: has.earth_view and wanted.earth_view,
      ground_access: has.ground_access and wanted.ground_access,
    }))

    if rng.below(2) == 0 { lander.instruments[i].deck_id = "{rng.below(5)}" }
    if not works(lander) { lander.instruments[i].deck_id = none }
  }

  found = suggest(lander, [], :all_decks, max_tries: 2_000)
  expect score(lander, plan.preview(lander, found.moves), :all_decks) is some((0, _, _))
}

type Need = Int where 0 <= it <= 4
type Listed = Int where 0 <= it <= 9

// `listed` is past the last instrument about half the time.
data DrawnTerms { need: Need, listed: Listed }

fn with_terms(drawn: [Drawn], terms: [DrawnTerms], agreed: Place) -> Lander {
  needs = [Features {}, Features {}, sky, ground, Features { shade: true }]
  var lander = drawn_lander(drawn, agreed)
  lander.decks[0].features = Features { sky_view: true, shade: true }
  lander.decks[1].features = ground_and_shade
  for i, it in terms {
    lander.instruments[i].needs = needs[it.need]
    if it.listed != i { lander.instruments[i].apart_from = ["{it.listed}"] }
    if not works(lander) {
      lander.instruments[i].deck_id = none
      lander.instruments[i].answer = none
    }
  }

  lander
}

test "with needs and lists too, a suggestion is the best there is, or is allowed and says it was cut short" (
  drawn: [Drawn; 5],
  terms: [DrawnTerms; 5],
  agreed: Place,
) {
  lander = with_terms(drawn, terms, agreed)
  for scope in Scope.all {
    best = best_score(lander, scope)
    for max_tries in [0, 3, 10, 30, 50_000] {
      found = suggest(lander, [], scope, max_tries)
      scored = score(lander, plan.preview(lander, found.moves), scope)
      expect scored is some((left_out, _, _)) and left_out == found.left_out
      expect if found.is_best { scored == best } else { max_tries < 50_000 }
    }
  }
}

// ## Strong decks

// Only the top deck can carry the rover.
fn with_rover(probes: [Instrument]) -> Lander {
  weak = ["fore", "aft", "belly"].map(id => Deck { id, name: "Weak", mass_limit: 40 })
  Lander {
    decks: [Deck { id: "top", name: "Top", mass_limit: 100 }] + weak,
    instruments: [instrument("rover", sample(95))] + probes,
  }
}

test "the one strong deck is saved for the rover" {
  (count, mass): (Size, Mass) = each((8, 10), (24, 5))
  lander = with_rover(several(count, instrument("probe", sample(mass))))
  for scope in Scope.all {
    expect outcome(lander, scope) == some((0, 0, 0))
    expect suggest(lander, [], scope).is_best
  }
}

test "it isn't saved for the rover if the probes have nowhere else to go" {
  var lander = with_rover(several(8, instrument("probe", sample(10))))
  lander.decks.truncate(1)
  for scope in Scope.all {
    planned = plan.preview(lander, suggest(lander, [], scope).moves)
    expect ids_on(planned, none) == ["rover"]
  }
}

test "probes that were proposed for it make way for the rover, but only in a regrouping" {
  lander = with_rover(several(8, instrument("probe", sample(10), "top")))
  expect suggest(lander, [], :gaps).moves.is_empty()
  for scope in [Scope.open_decks, Scope.all_decks] {
    expect outcome(lander, scope) == some((0, 8, 0))
  }
}

// There's a place for everything: each heavy instrument has a deck that's made for it, and the weak
// decks have room for all the light ones. Some of those may start on any deck.
fn with_strong_decks(seed: u64, start_placed: Bool) -> Lander {
  var rng = random.new(seed), lander = Lander { decks: [], instruments: [] }
  for at in 0..1 + rng.below(3) {
    mass = Amount.units(510 + rng.below(440))
    mass_limit = mass + Amount.units(rng.below(50))
    lander.decks.push(Deck { id: "strong {at}", name: "Strong", mass_limit })
    lander.instruments.push(instrument("heavy {at}", sample(mass)))
  }

  for at in 0..2 + rng.below(3) {
    room = 2 + rng.below(4)
    lander.decks.push(Deck { id: "weak {at}", name: "Weak", mass_limit: Amount.units(100 * room) })
    for i in 0..room {
      lander.instruments.push(
        instrument("light {at} {i}", sample(Amount.units(50 + rng.below(51))))
      )
    }
  }

  rng.shuffle(edit lander.decks)
  rng.shuffle(edit lander.instruments)
  for i in 0..lander.instruments.size {
    if not start_placed or lander.instruments[i].figures.mass > 10 or rng.below(2) == 0 { continue }
    lander.instruments[i].deck_id = lander.decks[rng.below(lander.decks.size)].id
    if not works(lander) { lander.instruments[i].deck_id = none }
  }

  lander
}

test "on a lander that is too large to search, strong decks still go to what needs them" (
  seed: u64,
  scope: Scope,
) {
  lander = with_strong_decks(seed, scope is not :gaps)
  found = suggest(lander, [], scope, max_tries: 2_000)
  expect score(lander, plan.preview(lander, found.moves), scope) is some((0, _, _))
}

// Each crate fits on any deck by itself, but only the top one can take two.
test "a strong deck is also saved for several that need it between them" {
  crates = several(4, instrument("crate", sample(35)))
  var lander = with_rover([])
  lander.instruments = several(14, instrument("probe", sample(5))) + crates
  for scope in Scope.all { expect outcome(lander, scope) == some((0, 0, 0)) }
}

// These are the sizes in README.md. The last instrument fits nowhere, so no plan ends the search.
test "a small lander's search is never cut short" {
  (decks, count) = each((2, 9), (3, 7), (4, 6))
  var lander = with_rover(several(count - 1, instrument("probe", sample(1))))
  lander.decks.truncate(decks)
  lander.instruments[0].figures.mass = 101
  for scope in Scope.all { expect suggest(lander, [], scope).is_best }
}

// ## Going on from an unsent plan

// As `score`, from the plan, but with a second number: how many have lost a deck that they had only
// there. It's none if any other has lost its deck, or if filling the gaps has cost any its deck.
fn score_from_plan(
  saved: Lander,
  planned: Lander,
  now: Lander,
  scope: Scope,
) -> (Int, Int, Int, Int)? {
  var rest = copy planned, lost = 0
  for i, it in planned.instruments {
    if it.deck_id is none or now.instruments[i].deck_id is not none { continue }
    if scope is :gaps or saved.instruments[i].deck_id is not none { return none }
    rest.instruments[i].deck_id = none
    lost += 1
  }

  (left_out, uprooted, cleared) = try score(rest, now, scope)
  (left_out, lost, uprooted, cleared)
}

// Each instrument in turn goes to its place, if the plan still works then.
fn drawn_plan(saved: Lander, wanted: [Place?]) -> List<Move> {
  var moves = List<Move>()
  for i, it in wanted {
    place = it else continue
    moves.push(Move { instrument_id: "{i}", to: places[place] })
    if not works(plan.preview(saved, moves)) { _ = moves.pop() }
  }

  plan.still_to_make(saved, moves)
}

test "from any unsent plan, a suggestion is the best there is, or is allowed and says it was cut short" (
  seed: u64,
) {
  var rng = random.new(seed)
  for _ in 0..5 {
    drawn = List.filled_by(5, _ => Drawn {
      mass: rng.below(13),
      heat: rng.below(13),
      heat_tolerance: rng.below(13),
      noise: 0,
      noise_tolerance: 0,
      place: rng.below(2) * rng.below(3),
      answer: none,
    })

    terms = List.filled_by(5 * rng.below(2), _ => DrawnTerms {
      need: rng.below(5),
      listed: rng.below(10),
    })

    saved = with_terms(drawn, terms, rng.below(3))
    unsent = drawn_plan(saved, List.filled_by(5, _ => Place.of(rng.below(4))))
    planned = plan.preview(saved, unsent)
    for scope in Scope.all {
      best =
        every_layout(planned).filter_map(it => score_from_plan(saved, planned, it, scope)).min()
      for max_tries in [0, 3, 10, 30, 50_000] {
        found = suggest(saved, unsent, scope, max_tries)
        scored = score_from_plan(saved, planned, plan.preview(planned, found.moves), scope)
        expect scored is some((left_out, _, _, _)) and left_out == found.left_out
        expect if found.is_best { scored == best } else { max_tries < 50_000 }
      }
    }
  }
}

// The crates were planned first, and each takes the room of four probes.
test "on a large lander too, planned decks are taken back just if that places more" {
  var lander = with_scarce_deck(0)
  (probes, dropped) = each((3, 1), (1, 0), (20, 5))
  lander.instruments =
    several(5, instrument("crate", modest(40))) + several(probes, instrument("probe", modest(10)))
  unsent = List.filled_by(5, i => Move { instrument_id: "crate {i}", to: "{i}" })
  expect suggest(lander, unsent, :gaps).moves.is_empty()
  planned = plan.preview(lander, unsent)
  now = plan.preview(planned, suggest(lander, unsent, :all_decks).moves)
  expect score_from_plan(lander, planned, now, :all_decks) == some((max(dropped, 1), dropped, 0, 0))
}
