// What a customer does with their instruments.
import calls
import unicode
import server/backend { Tx, User }
import ../share/lander { Details }
import ./state { Instrument, State }

export mutation add(user: User, edit db: State, edit tx: Tx, details: Details) -> Text {
  Details { name, description, figures } = details
  id = tx.new_id()
  check_name_is_free(db, id, name)
  db.instruments.insert(id, Instrument { owner_id: user.id, name, description, figures })
  id
}

fn check_name_is_free(db: State, id: Str, name: Str) {
  if db.instruments.find(it => it.name, unicode.name_key(name)) is some((other, _))
      and other != id {
    fail calls.invalid("Another instrument has that name.", field: "name")
  }
}
