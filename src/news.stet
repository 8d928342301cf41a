// Emails a gardener when something happens that they'd want to know. A tree takes months, so nobody
// keeps checking its page.
import error
import json { Json }
import smtp
import server/backend { Tx }
import server/jobs
import server/mail
import server/store
import ../share/stages { Stage, Step }
import ./diary { Event }
import ./mail_settings { Mailer }
import ./order { Order }
import ./state { database, State }
import ./trees

// An email waits this long, so that a grower can undo a slip before anyone hears of it.
const grace = 2m

table Topic | words: Str                           | plural: Str {
  ready     | "is ready to collect"                | "are ready to collect"
  on_hold   | "is on hold until we have more wood" | "are on hold until we have more wood"
  canceled  | "has been canceled by the nursery"   | "have been canceled by the nursery"
  message   | "has a message from the nursery"     | "have a message from the nursery"
  renamed   | "has a message from the nursery about a change to its variety" | "have a message from the nursery about a change to their variety"
}

table topic_of(event: Event, is_by_gardener: Bool) -> Topic? {
  :marked(:take_well) or :marked(:undo_collect) | _  => :ready
  :held or :marked(:fail_to_take) or :root_saved | _ => :on_hold
  :canceled   | false                                => :canceled
  :message    | false                                => :message
  :renamed(_) | false                                => :renamed
  _           | _                                    => none
}

table is_still_true(topic: Topic, stage: Stage) -> Bool {
  :ready                            | :ready   => true
  :on_hold                          | :on_hold => true
  :canceled or :message or :renamed | _        => true
  _                                 | _        => false
}

// An email is dropped if the order has left its stage, so every way into that stage has to queue
// one.
claim every step: Step {
  every is_by_gardener: Bool {
    topic = topic_of(:marked(step), is_by_gardener)
    (topic == :ready) == (step.to is :ready) and (topic == :on_hold) == (step.to is :on_hold)
  }
}

// With `lot_told_at`, the number is a lot's, and this is for its orders that got the news then.
data News { number: Int, topic: Topic, lot_told_at: Moment? = none }

News is Json { is_saved = true }

// When each order in a lot last got each kind of news. It's by the lot, the topic's name and the
// order's number.
pub type LotNews = store.Table<(Int, Text, Int), Moment>

data Outbox {}

Outbox is jobs.Queue {
  name = "news"
  Value = News
}

// Call this in the change that records the event. It replaces any unsent email that says the same.
pub fn queue(edit lot_news: LotNews, edit tx: Tx, number: Int, order: Order, event: Event) {
  topic = topic_of(event, is_by_gardener: tx.user_id == order.gardener_id) else return
  if event is :renamed(renaming) and not is_open_for(order, renaming.wood_id) { return }
  if order.lot is some(lot) {
    // A change has one time, so the lot's other orders find its email already queued.
    lot_news.put((lot, topic.name, number), tx.now)
    shared = "lot {lot} {topic.name} {tx.now.ms()}"
    if Outbox {}.count_for(tx, shared) == 0 {
      Outbox {}.add(edit tx, shared, News { number: lot, topic, lot_told_at: tx.now })
    }

    return
  }

  owner = "{number} {topic.name}"
  Outbox {}.remove_for(edit tx, owner)
  Outbox {}.add(edit tx, owner, News { number, topic })
}

fn is_open_for(order: Order, variety: Str) -> Bool {
  order.request.variety == variety and order.stage is not :collected | :canceled
}

// Runs until the server stops. `account_mail.send_links` logs what's wrong with the settings.
pub fn send_all() {
  (mailer, site_url) = (mail_settings.mailer(), mail_settings.site_url()) catch _ { return }
  Outbox {}.run_calls(database, :one_peer, job => send(mailer, site_url, job))
}

fn send(mailer: Mailer, site_url: Href, job: jobs.Job<News>) {
  early_by = job.added_at + grace - Clock.now()
  if early_by > 0s { fail jobs.again_in(early_by) }

  letter = letter_for(database.state(), job.value, site_url) else return
  gardener = database.members().get(letter.gardener_id) else return
  address = smtp.Address.parse_international(gardener.name)
    else fail jobs.give_up(error.other("the gardener's address can't be mailed"))

  email = smtp.Mail {
    sender: smtp.Mailbox { name: "", address: mailer.sender },
    to: [smtp.Mailbox { name: "", address }],
    subject: letter.subject,
    text: letter.text,
  }

  with mail.Transport = mailer.relay { jobs.require_sent(mail.try_send("", email)) }
}

data Letter { gardener_id: Text, subject: Text, text: Text }

// Returns none if the news is no longer true of any order.
fn letter_for(db: State, news: News, site_url: Href) -> Letter? {
  (topic, gardener_id) = (news.topic, db.order(news.number).gardener_id)
  numbers = numbers_told(db, news).filter(number => is_still_true(topic, db.order(number).stage))
  first = try numbers.first()
  if numbers.size == 1 {
    link: Href = "{site_url}/trees/{first}"
    text = "Your {variety_of(db, first)} tree {topic.words}.\n\n{link}\n"
    return Letter { gardener_id, subject: "Order {first} {topic.words}", text }
  }

  link: Href = "{site_url}/lots/{news.number}"
  list = numbers.map(number => "Order {number}: {variety_of(db, number)}\n").join("")
  Letter {
    gardener_id,
    subject: "{numbers.size} trees of lot {news.number} {topic.plural}",
    text: "These trees of yours {topic.plural}.\n\n{list}\n{link}\n",
  }
}

// An order that has since got the same news again is left to that later email.
fn numbers_told(db: State, news: News) -> List<Int> {
  at = news.lot_told_at else return [news.number]
  rows = db.lot_news.all().under(news.number).to_list()
  rows.filter(((key, last)) => key.1 == news.topic.name and last == at).map(((key, _)) => key.2)
}

fn variety_of(db: State, number: Int) -> Text {
  trees.wood_of(db, db.order(number).request.variety).name
}
