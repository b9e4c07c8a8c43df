// Plays any run of changes on the real server and on a plain model of NOTES.md, and compares what
// each accepts and what it then holds. The model shares no code with the server.
import calls { Edit }
import server/scenarios { Checkpoint, TestClient, checkpoint, kill, last_as_reply, start, wait }
import ../share/features { Features, ground, sky, views }
import ../share/figures { Amount, sample }
import ../share/lander { Answer, Deck, Instrument, Lander }
import ../share/matching
import ./answers { acceptance, concern }
import ./any_order { is_safe }
import ./cast { Cast, both_agreed }
import ./decks { change_features, change_limit }
import ./instruments { withdrawal }
import ./main { play }
import ./messages
import ./overview
import ./proposals { moves_to, proposal }
import ./sheets { cells }

type Choice = Int where 0 <= it <= 2
type Small = Int where 1 <= it <= 16

type Step =
  | answer(Choice, Answer)
  | write(Choice)
  | propose([Choice; 3])
  | change(Choice, [Small; 5])
  | save_again(Choice)
  | set_limit(Choice, Small)
  | set_features(Choice, Choice)
  | ask(Choice, needs: Choice, lists: [Bool; 3], mass: Small?)
  | withdraw(Choice, by_engineer: Bool)
  | crash

const needs: List<Features> = [Features {}, sky, ground]
const offers: List<Features> = [Features {}, views, Features { ..views, ground_access: true }]

test "the server agrees with a plain model of the rules" (steps: [Step; 20]) with scenarios {
  set_time_limit(5m)
  play(() => {
    cast = both_agreed()
    var model = Model { cast, lander: cast.eve.send(Server.overview.get()) }
    wait(1m)
    for step in steps {
      (was, actor, since) = (copy model.lander, model.actor(step), checkpoint())
      model.play_step(step)
      real = cast.eve.send(Server.overview.get())
      expect real.instruments == model.lander.instruments
      expect real.decks.map(it => it.details()) == model.lander.decks.map(it => it.details())
      for deck in model.lander.decks {
        for (name, person) in [("Eve", cast.eve), ("Ann", cast.ann)] {
          expect cells(person, deck.id) == model.sheet(deck, name)
        }
      }

      wait(1m)
      for customer in ["Ann", "Bo"] { check_mail(customer, actor, was, model.lander, since) }
    }
  })
}

// A customer gets one mail if someone else has withdrawn an instrument of theirs, and one if
// they've changed the place or the answer of any that's left. Those name each such instrument, and
// no other mail comes.
fn check_mail(customer: Str, actor: Str, was: Lander, now: Lander, since: Checkpoint) {
  theirs = was.instruments.filter(it => it.customer == customer and actor != customer)
  gone = theirs.filter(it => now.instrument(it.id) is none)
  changed = theirs.filter(it => {
    now.instrument(it.id) is some(later)
      and (later.deck_id != it.deck_id or later.answer != it.answer)
  })

  mails = since.outgoing_calls("MAIL {customer.lower_ascii()}@example.com")
  expect mails.size == gone.size + min(changed.size, 1)
  for it in gone + changed {
    expect mails.any(mail => last_as_reply([mail]).body.contains("{it.name}: "))
  }
}

// Each method sends its call to the server, and changes `lander` as the rules say.
type Model {
  cast: Cast,
  lander: Lander,
  reasons: Map<Text, Text> = Map(),  // for each instrument's latest concern
  concerns_sent: Int = 0,
}

// The rows that `reader` should get.
fn Model.sheet(self, deck: Deck, reader: Str) -> List<List<Text>> {
  aboard = @lander.instruments.filter(it => it.deck_id == deck.id)
  aboard.map(it => {
    (own, others) = (it.figures, aboard.filter(other => other.id != it.id))
    answer = match (it.answer, it.has_earlier_concern) {
      (some(:accepted), _) => "Accepted"
      (some(:concerned), _) => "Has a concern"
      (none, true) => "Earlier concern"
      (none, false) => "Not answered"
    }

    has_reason = answer.ends_with("concern") and (reader == "Eve" or reader == it.customer)
    [
      deck.name,
      written(deck.mass_limit.units),
      it.name,
      it.customer,
      written(own.mass.units),
      written(own.heat.units),
      written(others.sum(other => other.figures.heat.units)),
      written(own.heat_tolerance.units),
      written(own.noise.units),
      written(others.sum(other => other.figures.noise.units)),
      written(own.noise_tolerance.units),
      answer,
      if has_reason { @reasons.get(it.id) else panic("it was raised") } else { "" },
    ]
  })
}

fn written(tenths: Int) -> Text {
  if tenths % 10 == 0 { "{tenths / 10}" } else { "{tenths / 10}.{tenths % 10}" }
}

fn Model.play_step(edit self, step: Step) {
  count = @lander.instruments.size
  match step {
    :answer(which, answer) => @answer(which % count, answer)
    :write(which) => {
      id = @lander.instruments[which % count].id
      @owner(id).send(Server.messages.send(id, "Any news?"))
    }
    :propose(choices) => @propose(choices[..count])
    :change(which, numbers) => {
      n = numbers.map(number => Amount.units(10 * number))
      figures = sample(n[0], n[1], n[2] * 2, n[3], n[4] * 2)
      @change(which % count, Instrument { ..@lander.instruments[which % count], figures })
    }
    :save_again(which) => @change(which % count, copy @lander.instruments[which % count])
    :set_limit(which, number) => @set_limit(which % 2, Amount.units(25 * number))
    :set_features(which, offer) => @set_features(which % 2, offers[offer])
    :ask(which, need, lists, mass) => {
      var edited = Instrument {
        ..@lander.instruments[which % count],
        needs: needs[need],
        apart_from: [],
      }

      for i, other in @lander.instruments {
        if lists[i] and other.id != edited.id { edited.apart_from.push(other.id) }
      }

      if mass is some(number) { edited.figures.mass = Amount.units(20 * number) }
      @change(which % count, edited)
    }
    // Two stay, to be neighbors.
    :withdraw(which, by_engineer) => if count > 2 { @withdraw(which, by_engineer) }
    :crash => {
      kill()
      start([])
    }
  }
}

fn Model.actor(self, step: Step) -> Text {
  match step {
    :answer(which, _)
      | :write(which)
      | :change(which, _)
      | :save_again(which)
      | :ask(which, _, _, _)
      | :withdraw(which, false) => @lander.instruments[which % @lander.instruments.size].customer
    :propose(_) | :set_limit(_, _) | :set_features(_, _) | :withdraw(_, true) | :crash => "Eve"
  }
}

fn Model.owner(self, id: Str) -> TestClient {
  if id == @cast.camera { @cast.ann } else { @cast.bo }
}

fn Model.clear(edit self, deck_id: Text?) {
  for edit it in @lander.instruments {
    if it.deck_id != deck_id { continue }
    if it.answer is some(:concerned) { it.has_earlier_concern = true }
    it.answer = none
  }
}

fn Model.move(edit self, at: Size, to: Text?) {
  @lander.instruments[at].deck_id = to
  @lander.instruments[at].has_earlier_concern = false
}

fn Model.answer(edit self, at: Size, answer: Answer) {
  if @lander.instruments[at].deck_id is none { return }
  id = copy @lander.instruments[at].id
  reason = "Worry {@concerns_sent}"
  @owner(id).send(match answer {
    :accepted => acceptance(@owner(id), id)
    :concerned => concern(@owner(id), id, reason)
  })

  if answer is :concerned {
    @concerns_sent += 1
    if @lander.instruments[at].answer is not some(:concerned) { @reasons[id] = reason }
  }

  @lander.instruments[at].answer = answer
  @lander.instruments[at].has_earlier_concern = false
}

fn Model.propose(edit self, choices: [Choice]) {
  places: List<Text?> = [@cast.top, @cast.side, none]
  was = copy @lander
  for at, choice in choices {
    (from, to) = (was.instruments[at].deck_id, places[choice])
    if from == to { continue }
    @clear(from)
    @clear(to)
    @move(at, to)
  }

  moves = @lander.instruments.flat_map(it => moves_to(it.deck_id, [it.id]))
  reply = @cast.eve.post_call(proposal(@cast.eve, moves))
  expect reply.status() == if is_safe(@lander) { 200 } else { 400 }
  if not is_safe(@lander) { @lander = was }
}

fn Model.change(edit self, at: Size, edited: Instrument) {
  was = copy @lander.instruments[at]
  _ = @owner(was.id)
    .send(Server.instruments.update(was.id, Edit.of(was.details(), edited.details())))

  // This is how the form works out its warning.
  is_warned = @lander.group_of(was) is some(group)
    and not matching.with_instrument(group, edited).problems().is_empty()
  @lander.instruments[at] = edited
  expect is_warned != is_safe(@lander)
  if edited.figures != was.figures or not is_safe(@lander) { @clear(was.deck_id) }
  if not is_safe(@lander) { @move(at, none) }
}

fn Model.set_limit(edit self, at: Size, mass_limit: Amount) {
  deck = copy @lander.decks[at]
  reply = @cast.eve.post_call(change_limit(deck, mass_limit))
  @lander.decks[at].mass_limit = mass_limit
  expect reply.status() == if is_safe(@lander) { 200 } else { 400 }
  if not is_safe(@lander) { @lander.decks[at] = deck }
}

fn Model.set_features(edit self, at: Size, has: Features) {
  deck = copy @lander.decks[at]
  reply = @cast.eve.post_call(change_features(@cast.eve, deck.id, has))
  @lander.decks[at].features = has
  expect reply.status() == if is_safe(@lander) { 200 } else { 400 }
  if not is_safe(@lander) { @lander.decks[at] = deck }
}

fn Model.withdraw(edit self, at: Size, by_engineer: Bool) {
  gone = @lander.instruments.remove(at)
  person = if by_engineer { copy @cast.eve } else { @owner(gone.id) }
  person.send(withdrawal(person, gone.id))
  @clear(gone.deck_id)
  for edit it in @lander.instruments { it.apart_from.retain(id => id != gone.id) }
}
