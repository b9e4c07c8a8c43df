// A deck as a spreadsheet. It's made from the lander that the page is sent, by the same sums and
// with the same words, so that the two can't differ.
import calls
import csv
import time
import server/backend { Now, User }
import ../share/figures { plain }
import ../share/fit
import ../share/lander { Group }
import ../share/standings { standing }
import ./access
import ./messages
import ./overview
import ./state { State }

// The page has the browser save this, which replaces whatever a file's name can't have.
pub data Sheet { file_name: Text, text: Text }

const heading: List<Text> = [
  "Deck",
  "Deck limit (MU)",
  "Instrument",
  "Customer",
  "Mass (MU)",
  "Heat given off (HU)",
  "Heat from neighbors (HU)",
  "Heat tolerated (HU)",
  "Noise given off (NU)",
  "Noise from neighbors (NU)",
  "Noise tolerated (NU)",
  "Answer",
  "Reason",
]

// Without this, Excel garbles accents.
const byte_order_mark = "\u{feff}"

export query of_deck(user: User, db: State, now: Now, id: Text) -> Sheet {
  claim if db.are_limits_met() { succeeds == (db.decks.row(id) is not none) }

  group = overview.lander_for(db, user).group(id)
    else fail calls.not_found("There's no such deck. It may have been removed.")

  var writer = csv.Writer.for_people(',')
  writer.write_row(heading)
  for at in 0..group.instruments.size { writer.write_row(row(db, user, group, at)) }
  Sheet {
    file_name: "{group.deck.name} {time.date(now)}.csv",
    text: byte_order_mark + writer.take_text(),
  }
}

fn row(db: State, user: User, group: Group, at: Size) -> List<Text> {
  require at < group.instruments.size
  claim result.size == 13

  // Only a row that shows a concern has a reason, and only for someone who may read its thread.
  claim result[12] == ""
    or (result[11] is "Has a concern" | "Earlier concern"
      and access.may_discuss(db, user, group.instruments[at].id))

  (instrument, aboard) = (group.instruments[at], group.figures())
  answer = standing(instrument)
  reason = if answer is :concerned | :earlier_concern {
    messages.reason(db, user, instrument.id)
  } else {
    none
  }

  [
    group.deck.name,
    plain(group.deck.mass_limit),
    instrument.name,
    instrument.customer,
    plain(instrument.figures.mass),
    plain(instrument.figures.heat),
    plain(fit.exposure(aboard, at, :heat)),
    plain(instrument.figures.heat_tolerance),
    plain(instrument.figures.noise),
    plain(fit.exposure(aboard, at, :noise)),
    plain(instrument.figures.noise_tolerance),
    answer.label,
    reason else "",
  ]
}
