// Tells a customer by mail when someone else has changed one of their decks, since they may not
// open the app for weeks.
import error
import smtp
import server/backend { Tx }
import server/jobs
import server/mail
import ./mail_settings
import ./state { database, Instrument, State }

// A job holds just the customer's id, so a mail that's delayed still says how things stand.
data DeckMails {}

DeckMails is jobs.Queue { name = "deck-mails" }

// Queues one mail for each customer whose instrument is, or was, on a deck that this change has
// reopened. Whoever made the change gets none.
pub fn queue(before: State, after: State, edit tx: Tx) {
  var customers = Set<Text>()
  for (id, deck) in after.decks.all().to_list() {
    if before.decks.get(id)?.round == deck.round { continue }
    for instrument in before.instruments.all().values() + after.instruments.all().values() {
      if instrument.deck_id == id and instrument.owner_id != tx.user_id {
        customers.add(instrument.owner_id)
      }
    }
  }

  for customer in customers { DeckMails {}.add(edit tx, customer, customer) }
}

// Sends until the server stops. `account_mail.send_links` logs what's wrong with the settings.
pub fn send_queued() {
  (mailer, site_url) = (mail_settings.mailer(), mail_settings.site_url()) catch _ { return }
  DeckMails {}.run_calls(database, :one_peer, job => send(mailer, site_url, job.value))
}

fn send(mailer: mail_settings.Mailer, site_url: Href, customer_id: Str) {
  customer = database.members().get(customer_id) else return
  if customer.disabled { return }
  address = smtp.Address.parse_international(customer.name)
    else fail jobs.give_up(error.other("bad address"))
  message = smtp.Mail {
    sender: smtp.Mailbox { name: "", address: mailer.sender },
    to: [smtp.Mailbox { name: "", address }],
    subject: "Your deck on the lander has changed",
    text: "{standings(database.state(), customer_id)}\n\nSee what changed at {site_url}\n",
  }

  with mail.Transport = mailer.relay { jobs.require_sent(mail.try_send("", message)) }
}

fn standings(db: State, customer_id: Str) -> Text {
  own = db.instruments.all().to_list().filter(((_, it)) => it.owner_id == customer_id)
  own.map(((id, it)) => "{it.name}: {standing(db, id, it)}").join("\n")
}

fn standing(db: State, id: Str, instrument: Instrument) -> Text {
  deck_id = instrument.deck_id else return "it's on no deck."
  deck = db.decks.get(deck_id) else panic("an instrument's deck exists")
  match deck.answers.get(id) {
    none => "the group on {deck.name} needs your answer."
    some(:accepted) => "you've accepted the group on {deck.name}."
    some(:concerned) => "you've raised a concern about {deck.name}."
  }
}
