// Tells a customer by mail when someone else has changed one of their decks, or withdrawn one of
// their instruments, since they may not open the app for weeks.
import error
import json { Json }
import smtp
import server/backend { Tx }
import server/jobs
import server/mail
import ../share/lander { Answer }
import ./mail_settings
import ./state { database, Instrument, State }

// A job holds just the customer's id, so a mail that's delayed still says how things stand.
data DeckMails {}

DeckMails is jobs.Queue { name = "deck-mails" }

// The instrument has gone by the time that this is sent, so the job holds its name.
data Withdrawal { customer_id: Text, instrument_name: Text }

Withdrawal is Json { is_saved = true }

data WithdrawalMails {}

WithdrawalMails is jobs.Queue {
  name = "withdrawal-mails"
  Value = Withdrawal
}

pub fn queue_withdrawal(edit tx: Tx, instrument: Instrument) {
  if instrument.owner_id == tx.user_id { return }
  job = Withdrawal { customer_id: instrument.owner_id, instrument_name: instrument.name }
  WithdrawalMails {}.add(edit tx, instrument.owner_id, job)
}

// Queues one mail for each customer whose instrument this change has moved, or whose answer it has
// cleared. Whoever made the change gets none. Nor does someone who still owes an answer on the same
// deck, or a neighbor could have them mailed without end.
pub fn queue(before: State, after: State, edit tx: Tx) {
  var customers = Set<Text>()
  for (deck_id, deck) in after.decks.all().to_list() {
    if before.decks.get(deck_id)?.round == deck.round { continue }
    for (id, instrument) in before.instruments_on(deck_id) + after.instruments_on(deck_id) {
      if instrument.owner_id == tx.user_id or not after.instruments.has(id) { continue }
      if place_of(before, id) != place_of(after, id) { customers.add(instrument.owner_id) }
    }
  }

  for customer in customers { DeckMails {}.add(edit tx, customer, customer) }
}

// An instrument's deck, if it has one, and its answer there.
fn place_of(db: State, id: Str) -> (Text, Answer?)? {
  deck_id = try db.instruments.get(id)?.deck_id
  (deck_id, db.decks.get(deck_id)?.answers.get(id))
}

// These send until the server stops. `account_mail.send_links` logs what's wrong with the settings.
pub fn send_deck_mails() {
  (mailer, site_url) = (mail_settings.mailer(), mail_settings.site_url()) catch _ { return }
  DeckMails {}.run_calls(database, :one_peer, job => {
    news = standings(database.state(), job.value)
    if news.is_empty() { return }  // Their instruments have all been withdrawn since.
    send(mailer, site_url, job.value, "Your deck on the lander has changed", news)
  })
}

pub fn send_withdrawal_mails() {
  (mailer, site_url) = (mail_settings.mailer(), mail_settings.site_url()) catch _ { return }
  WithdrawalMails {}.run_calls(database, :one_peer, job => {
    news = "{job.value.instrument_name}: an engineer has withdrawn it from the lander."
    send(mailer, site_url, job.value.customer_id, "Your instrument has been withdrawn", news)
  })
}

fn send(mailer: mail_settings.Mailer, site_url: Href, customer_id: Str, subject: Str, news: Str) {
  customer = database.members().get(customer_id) else return
  if customer.disabled { return }
  address = smtp.Address.parse_international(customer.name)
    else fail jobs.give_up(error.other("bad address"))
  message = smtp.Mail {
    sender: smtp.Mailbox { name: "", address: mailer.sender },
    to: [smtp.Mailbox { name: "", address }],
    subject,
    text: "{news}\n\nSee what changed at {site_url}\n",
  }

  with mail.Transport = mailer.relay { jobs.require_sent(mail.try_send("", message)) }
}

fn standings(db: State, customer_id: Str) -> Text {
  own = db.instruments.all().to_list().filter(((_, it)) => it.owner_id == customer_id)
  own.map(((id, it)) => "{it.name}: {standing(db, id, it)}").join("\n")
}

fn standing(db: State, id: Str, instrument: Instrument) -> Text {
  deck_id = instrument.deck_id else return "it's on no deck."
  deck = db.decks.get(deck_id) else panic("an instrument's deck exists")
  match deck.answers.get(id) {
    none => "the group on {deck.name} needs your answer."
    some(:accepted) => "you've accepted the group on {deck.name}."
    some(:concerned) => "you've raised a concern about {deck.name}."
  }
}
