// Names are built from words that a reader can tell apart, and written in ways that they can't.
import calls { Edit }
import server/scenarios { TestClient }
import ../share/figures { sample }
import ../share/lander { DeckDetails, Details, Name }
import ./account { joined }
import ./decks { added_deck, engineer }
import ./instruments { entered }
import ./main { play }

type Choice = Int where 0 <= it <= 3

const gaps: List<Text> = [" ", "  ", "\u{a0}", "\t\u{200b} "]
const invisibles: List<Text> = ["", "\u{200b}", "\u{ad}", "\u{3164}"]

// Each of these is one reading, in two spellings.
const readings: List<(Text, Text)> = [
  ("", ""),
  ("Café probe", "CAFE\u{301} PROBE"),
  ("Caféprobe", "caféprobe"),
  ("Cafe probe", "cafe Probe"),
]

data Written { reading: Choice, is_respelled: Bool, gap: Choice, invisible: Choice }

fn Written.name(self) -> Name {
  spelling = if @is_respelled { readings[@reading].1 } else { readings[@reading].0 }
  hidden = spelling.replace(" ", gaps[@gap]).replace("o", "o{invisibles[@invisible]}")
  Name.of("\u{2060}{hidden}") else panic("it's short enough")
}

type Way = enter | rename_instrument | add_deck | rename_deck

// Gives the name to one more instrument or deck, and returns the server's status.
fn claim_name(ann: TestClient, eve: TestClient, way: Way, spare: Name, name: Name) -> Int {
  instrument = Details { name: spare, description: "", figures: sample() }
  deck = DeckDetails { name: spare, mass_limit: 10 }
  reply = match way {
    :enter => ann.post_call(Server.instruments.add(Details { ..instrument, name }))
    :rename_instrument => ann.post_call(
      Server.instruments.update(
        entered(ann, spare),
        Edit.of(instrument, Details { ..instrument, name }),
      )
    )
    :add_deck => eve.post_call(Server.decks.add(DeckDetails { ..deck, name }))
    :rename_deck => eve.post_call(
      Server.decks.update(added_deck(eve, spare, 10), Edit.of(deck, DeckDetails { ..deck, name }))
    )
  }

  reply.status()
}

test "a name is accepted just if it shows something, and reads unlike the others of its kind" (
  tries: [(Way, Written); 12],
) with scenarios {
  set_time_limit(5m)
  play(() => {
    (ann, eve) = (joined("ann"), engineer())
    var taken = Set<(Bool, Int)>()
    for i, (way, written) in tries {
      is_deck = way is :add_deck | :rename_deck
      is_new = written.reading != 0 and taken.add((is_deck, written.reading))
      status = claim_name(ann, eve, way, "Spare {i}", written.name())
      expect status == if is_new { 200 } else { 400 }
    }
  })
}

test "names in other scripts are accepted, with their joiners, and a control character isn't" {
  check(each("ダスト計", "مته\u{200c}ی ماه", "👩\u{200d}🚀"), "instrument", ["Drill"])
  expect check("Dr\u{0}ill", "instrument", []) fails _
}
