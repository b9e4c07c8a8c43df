// Names are built from words that a reader can tell apart, and written in ways that they can't.
import calls { Edit }
import test_tabs { css }
import server/scenarios { Reply, TestClient }
import ../share/figures { sample }
import ../share/lander { DeckDetails, Details }
import ../share/names { Name, check_new }
import ./cast { Cast, with_views }
import ./decks { added_deck }
import ./instruments { entered, shown }
import ./main { play }
import ./overview
import ./people { engineer, invited }

type Choice = Int where 0 <= it <= 3

const gaps: List<Text> = [" ", "  ", "\u{a0}", "\u{2003}\u{200b} "]
const invisibles: List<Text> = ["", "\u{200b}", "\u{ad}", "\u{3164}"]

// Each of these is one reading, in two spellings.
const readings: List<(Text, Text)> = [
  ("", "\u{2800} \u{2800}"),
  ("Café probe", "CAFE\u{301} PROBE"),
  ("Caféprobe", "caféprobe"),
  ("Cafe probe", "cafe Probe"),
]

type Control = Int where 0 <= it <= 66

// Unicode's 65 control characters, and its separators of lines and of paragraphs.
fn control(n: Control) -> Char {
  Char.of(if n < 32 { n } else if n < 65 { 0x7f + n - 32 } else { 0x2028 + n - 65 })
    else panic("it's a character")
}

data Written {
  reading: Choice,
  is_respelled: Bool,
  gap: Choice,
  invisible: Choice,
  ending: Control?,
}

fn Written.name(self) -> Name {
  spelling = if @is_respelled { readings[@reading].1 } else { readings[@reading].0 }
  hidden = spelling.replace(" ", gaps[@gap]).replace("o", "o{invisibles[@invisible]}")
  ending: Text = if @ending is some(n) { "{control(n)}" } else { "" }
  Name.of("\u{2060}{hidden}{ending}") else panic("it's short enough")
}

type Way = enter | rename_instrument | add_deck | rename_deck

// Gives the name to one more instrument or deck.
fn claim_name(ann: TestClient, eve: TestClient, way: Way, spare: Name, name: Name) -> Reply {
  instrument = Details { name: spare, description: "", figures: sample() }
  deck = DeckDetails { name: spare, mass_limit: 10 }
  match way {
    :enter => ann.post_call(Server.instruments.add(Details { ..instrument, name }))
    :rename_instrument => ann.post_call(
      Server.instruments.update(
        entered(ann, spare),
        Edit.of(instrument, Details { ..instrument, name }),
      )
    )
    :add_deck => eve.post_call(Server.decks.add(DeckDetails { ..deck, name }))
    :rename_deck => eve.post_call(
      Server.decks.update(added_deck(eve, spare, 10), Edit.of(deck, DeckDetails { ..deck, name }))
    )
  }
}

test "a name is accepted just if it shows something, has no control character, and reads unlike the others of its kind" (
  tries: [(Way, Written); 12],
) with scenarios {
  set_time_limit(5m)
  play(() => {
    (ann, eve) = (invited("ann"), engineer())
    var taken = Set<(Bool, Int)>()
    for i, (way, written) in tries {
      is_deck = way is :add_deck | :rename_deck
      is_new =
        written.reading != 0 and written.ending is none and taken.add((is_deck, written.reading))
      status = claim_name(ann, eve, way, "Spare {i}", written.name()).status()
      expect status == if is_new { 200 } else { 400 }
    }
  })
}

test "names in other scripts are accepted, with their joiners, and a control character isn't" {
  check_new(each("ダスト計", "مته\u{200c}ی ماه", "👩\u{200d}🚀"), "instrument", ["Drill"])
  expect check_new("Dr\u{0}ill", "instrument", []) fails _
}

const refusal = "Enter a name with no hidden characters."

test "a name with a tab or a line break, or a blank Braille cell, is refused and changes nothing"
    with scenarios {
  play(() => {
    (ann, eve, way) = (invited("ann"), engineer(), each(Way.all))
    refused: List<Name> = [
      "Camera\t5",
      "A\nB",
      "A\u{b}B",
      "A\rB",
      "A\u{85}B",
      "A\u{2028}B",
      "A\u{2029}B",
      "\u{2800}",
    ]
    for i, name in refused {
      reply = claim_name(ann, eve, way, "Spare {i}", name)
      expect reply.status() == 400 and reply.contains(refusal)
    }

    lander = ann.send(Server.overview.get())
    names = lander.instruments.map(it => it.name) + lander.decks.map(it => it.name)
    expect names.all(it => it.starts_with("Spare "))
    accepted: List<Name> = ["Camera 5", "ダスト計", "👩\u{200d}🚀"]
    for i, name in accepted {
      expect claim_name(ann, eve, way, "Extra {i}", name).status() == 200
    }
  })
}

test "the form says why a pasted tab or a blank name is refused" with scenarios, test_tabs {
  play(() => {
    ann = invited("ann")
    tab = ann.open_tab("/instruments/{entered(ann, "Camera")}/edit")
    tab.type("Name", "")
    tab.paste("Name", each("Camera\t5", "\u{2800}", "  ", "\t", "\u{a0}"))
    tab.click("Save")
    expect tab.is_visible(refusal)
  })
}

test "a name that's too long is told so first, and an instrument and a deck may share one"
    with scenarios, test_tabs {
  play(() => {
    Cast { eve, cy, drill, .. } = with_views()
    tab = cy.open_tab("/instruments/{drill}/edit")
    too_long = "Enter a name of up to 40 characters."
    for (letter, count, said) in [("W", 41, too_long), (" ", 41, too_long), (" ", 40, refusal)] {
      tab.type("Name", letter.repeat(count))
      tab.click("Save")
      expect tab.texts(css(".field-error")) == [said]
    }

    tab.type("Name", "Top")
    tab.click("Save")
    expect shown(cy, drill).name == "Top"
    expect added_deck(eve, "Camera", 10) succeeds
  })
}

test "of all the characters, just the controls, separators and direction marks spoil a name" {
  spoilers = List.filled_by(67, n => control(n))
    + "\u{202a}\u{202b}\u{202c}\u{202d}\u{202e}\u{2066}\u{2067}\u{2068}\u{2069}".chars.list()
  for code in 0..=0xffff {
    c = Char.of(code) else continue
    if spoilers.has(c) {
      for name in ["{c}AB", "A{c}B", "AB{c}"] {
        expect check_new(name, "deck", []) fails e and e.message == refusal
      }
    } else {
      expect check_new("A{c}B", "deck", []) succeeds
    }
  }
}

test "a blank Braille cell may be part of a name, where it isn't a space" {
  expect check_new("A\u{2800}B", "deck", ["A B", "AB"]) succeeds
}
