// How far an instrument is from being agreed, in the words that the page and a deck's sheet use.
import ./lander { Instrument }

pub table Standing | label: Str        | tone: Literal {
  unplaced         | "No deck yet"     | ""
  waiting          | "Not answered"    | "warning"
  concerned        | "Has a concern"   | "danger"
  earlier_concern  | "Earlier concern" | "danger"
  accepted         | "Accepted"        | "success"
}

pub fn standing(instrument: Instrument) -> Standing {
  match instrument.answer {
    some(:accepted) => :accepted
    some(:concerned) => :concerned
    none if instrument.has_earlier_concern => :earlier_concern
    none => if instrument.deck_id is none { :unplaced } else { :waiting }
  }
}
