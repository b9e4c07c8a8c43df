// Who may see and do what. Queries and mutations get their rows from these functions, and don't
// test the user themselves.
import server/backend { User }
import ./state { Instrument, State }

pub fn owns(user: User, instrument: Instrument) -> Bool { instrument.owner_id == user.id }

// Everyone who is signed in sees every instrument, since any of them may become a neighbor.
pub fn instruments(db: State, _user: User) -> List<(Text, Instrument)> {
  db.instruments.all().to_list()
}
