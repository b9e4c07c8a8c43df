// Plays any run of moves, edits and acceptances against the real server, and checks after each that
// nobody has come to harm. The sums here are its own, and don't use share/fit.stet.
import server/scenarios { TestClient }
import ../share/figures { Amount, Figures, sample }
import ../share/lander { Instrument, Lander }
import ./answers { acceptance }
import ./cast { Cast, both_proposed }
import ./instruments { new_figures }
import ./main { play }
import ./overview
import ./proposals { moves_to, proposal }

type Choice = Int where 0 <= it <= 2
type Small = Int where 1 <= it <= 16
type Step = accept(Choice) | move(Choice, Choice) | change(Choice, [Small; 5])

test "every deck stays within its limits, and an acceptance is of the group as it is" (
  steps: [Step; 12],
) with scenarios {
  set_time_limit(5m)
  play(() => {
    Cast { eve, ann, bo, top, side, camera, mirror, drill, .. } = both_proposed()
    owned: List<(TestClient, Text)> = [(ann, camera), (bo, mirror), (bo, drill)]
    places: List<Text?> = [top, side, none]
    var when_accepted = Map<Text, List<(Text, Figures)>>(), now = eve.send(Server.overview.get())
    for step in steps {
      match step {
        :accept(which) => {
          (owner, id) = owned[which]
          if now.instruments[which].deck_id is none { continue }
          owner.send(acceptance(owner, id))
          when_accepted[id] = company(now, now.instruments[which])
        }
        :move(which, to) => {
          reply = eve.post_call(proposal(eve, moves_to(places[to], [owned[which].1])))
          var wanted = copy now
          wanted.instruments[which].deck_id = places[to]
          expect reply.status() == if is_safe(wanted) { 200 } else { 400 }
        }
        :change(which, numbers) => {
          (owner, id) = owned[which]
          n = numbers.map(number => Amount.units(10 * number))
          _ = owner.send(new_figures(owner, id, sample(n[0], n[1], n[2] * 2, n[3], n[4] * 2)))
        }
      }

      now = eve.send(Server.overview.get())
      expect is_safe(now)
      for it in now.instruments {
        if it.answer is not none { expect when_accepted.get(it.id) == company(now, it) }
      }
    }
  })
}

fn company(lander: Lander, instrument: Instrument) -> List<(Text, Figures)> {
  lander.instruments.filter(it => it.deck_id == instrument.deck_id).map(it => (it.id, it.figures))
}

pub fn is_safe(lander: Lander) -> Bool {
  lander.decks.all(deck => {
    aboard = lander.instruments.filter(it => it.deck_id == deck.id)
    aboard.sum(it => it.figures.mass.units) <= deck.mass_limit.units and aboard.all(mine => {
      others = aboard.filter(it => it.id != mine.id)
      mine.needs.labels().all(need => deck.features.labels().has(need))
        and not others.any(it => mine.apart_from.has(it.id))
        and others.sum(it => it.figures.heat.units) <= mine.figures.heat_tolerance.units
        and others.sum(it => it.figures.noise.units) <= mine.figures.noise_tolerance.units
    })
  })
}
