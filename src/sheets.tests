import calls { Edit }
import server/scenarios { TestClient, anonymous, kill, start }
import ../share/figures { sample }
import ../share/lander { DeckDetails, Details }
import ../share/names { Name }
import ./answers { acceptance, concern }
import ./cast { Cast, all_on_top }
import ./decks { added_deck, removal }
import ./instruments { entered, new_figures, shown }
import ./main { play }
import ./people { engineer, id_of, invited }
import ./proposals { place }

with scenarios

// The whole of a file that has these rows.
pub fn file_with(rows: [Str]) -> Text {
  "\u{feff}Deck,Deck limit (MU),Instrument,Customer,Mass (MU),Heat given off (HU),Heat from neighbors (HU),Heat tolerated (HU),Noise given off (NU),Noise from neighbors (NU),Noise tolerated (NU),Answer,Reason\r\n"
    + rows.map(it => "{it}\r\n").join("")
}

fn sheet(person: TestClient, deck_id: Str) -> Text {
  person.send(Server.sheets.of_deck(deck_id)).text
}

// The cells of each row under the heading.
pub fn cells(person: TestClient, deck_id: Str) -> List<List<Text>> {
  csv.rows(sheet(person, deck_id), ',')[1..]
}

fn rename(customer: TestClient, id: Str, name: Name) {
  was = shown(customer, id).details()
  _ = customer.send(Server.instruments.update(id, Edit.of(was, Details { ..was, name })))
}

test "a reason isn't mixed up with the messages around it, and a neighbor doesn't get it" {
  play(() => {
    Cast { eve, ann, bo, top, mirror, .. } = all_on_top()
    bo.send(Server.messages.send(mirror, "When is the review?"))
    bo.send(concern(bo, mirror, "Too dusty, we think."))
    eve.send(Server.messages.send(mirror, "We will look."))
    bo.send(Server.messages.send(mirror, "Any news?"))
    if each(false, true) {
      kill()
      start([])
    }

    for person in [eve, bo] {
      expect sheet(person, top).lines()[2]
        == `Top,40,Mirror,Bo,12.5,0,5.5,6,0.5,8,20,Has a concern,"Too dusty, we think."`
    }

    expect sheet(ann, top).lines()[2] == "Top,40,Mirror,Bo,12.5,0,5.5,6,0.5,8,20,Has a concern,"
  })
}

test "an earlier concern keeps its reason, until its customer answers again" {
  play(() => {
    Cast { eve, ann, bo, cy, top, mirror, drill, .. } = all_on_top()
    bo.send(concern(bo, mirror, "Too dusty."))
    _ = cy.send(new_figures(cy, drill, sample(18, 3, 1200, 6, 30)))
    expect sheet(eve, top) == file_with([
      "Top,40,Camera,Ann,5,1.5,3,10,2,6.5,8,Not answered,",
      "Top,40,Mirror,Bo,12.5,0,4.5,6,0.5,8,20,Earlier concern,Too dusty.",
      "Top,40,Drill,Cy,18,3,1.5,1200,6,2.5,30,Not answered,",
    ])
    expect sheet(ann, top).lines()[2].ends_with(",Earlier concern,")

    if each(false, true) {
      bo.send(acceptance(bo, mirror))
      expect sheet(eve, top).lines()[2].ends_with(",Accepted,")
    }

    bo.send(concern(bo, mirror, "Still dusty."))
    expect sheet(eve, top).lines()[2].ends_with(",Has a concern,Still dusty.")
  })
}

test "raising a concern that already stands doesn't replace its reason" {
  play(() => {
    Cast { eve, bo, top, mirror, .. } = all_on_top()
    for reason in ["Too dusty.", "Did you get that?"] { bo.send(concern(bo, mirror, reason)) }
    expect cells(eve, top)[1][12] == "Too dusty."
  })
}

test "a reason doesn't run as a formula, even if the spreadsheet splits it at a line break" {
  play(() => {
    Cast { eve, ann, bo, top, camera, mirror, .. } = all_on_top()
    ann.send(concern(ann, camera, "=1+1"))
    bo.send(concern(bo, mirror, "Two things:\n- dust"))
    expect cells(eve, top).map(it => it[12]) == ["'=1+1", "Two things:\n'- dust", ""]
  })
}

test "a move changes both decks' sheets, and leaves a concern behind" {
  play(() => {
    Cast { eve, bo, top, side, mirror, .. } = all_on_top()
    bo.send(concern(bo, mirror, "Too dusty."))
    place(eve, side, [mirror])
    expect sheet(eve, top) == file_with([
      "Top,40,Camera,Ann,5,1.5,4,10,2,6,8,Not answered,",
      "Top,40,Drill,Cy,18,4,1.5,1200,6,2,30,Not answered,",
    ])
    expect sheet(eve, side) == file_with(["Side,20,Mirror,Bo,12.5,0,0,6,0.5,0,20,Not answered,"])
  })
}

test "commas, quotation marks, accents and line breaks come through, and a formula doesn't run" {
  play(() => {
    Cast { eve, ann, bo, cy, top, camera, mirror, drill, .. } = all_on_top()
    rename(ann, camera, `Caméra "B", wide`)
    rename(cy, drill, "=1+1")
    was = DeckDetails { name: "Top", mass_limit: 40 }
    _ = eve.send(Server.decks.update(top, Edit.of(was, DeckDetails { ..was, name: "Fore/aft" })))
    bo.send(concern(bo, mirror, "Too dusty.\nToo loud."))

    rows = cells(eve, top)
    expect rows.map(it => it.size) == [13, 13, 13] and rows.all(it => it[0] == "Fore/aft")
    expect rows.map(it => it[2]) == [`Caméra "B", wide`, "Mirror", "'=1+1"]
    expect rows.map(it => it[12]) == ["", "Too dusty.\nToo loud.", ""]
  })
}

test "nor does a formula in the name of a deck or a customer" {
  play(() => {
    name = each("=A1", "+A1", "-A1", "@A1")
    (eve, ann) = (engineer(), invited(name, login: "ann"))
    deck = added_deck(eve, name, 1_000_000)
    place(eve, deck, [entered(ann, "007", sample(1_000_000, 0.1, 0, 0, 999_999.9))])
    expect cells(eve, deck).map(it => it.join("|"))
      == ["'{name}|1000000|007|'{name}|1000000|0.1|0|0|0|0|999999.9|Not answered|"]
  })
}

test "an empty deck gives just the heading, and a removed one gives no file" {
  play(() => {
    Cast { eve, cy, side, .. } = all_on_top()
    expect sheet(cy, side) == file_with([])
    eve.send(removal(eve, side))
    expect sheet(cy, side) fails e and e.message.starts_with("There's no such deck.")
  })
}

test "neither a visitor nor a disabled customer gets a sheet" {
  play(() => {
    Cast { eve, ann, top, .. } = all_on_top()
    eve.send(Server.people.set_disabled(id_of("Ann"), true))
    for person in [anonymous(), ann] {
      expect person.send(Server.sheets.of_deck(top)) fails e and e.kind is :signed_out
    }
  })
}
