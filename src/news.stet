// Emails a gardener when something happens that they'd want to know. A tree takes months, so nobody
// keeps checking its page.
import error
import json { Json }
import smtp
import server/backend { Tx }
import server/jobs
import server/mail
import ../share/stages { Stage, Step }
import ./diary { Event }
import ./mail_settings { Mailer }
import ./order { Order }
import ./state { database }
import ./trees

// An email waits this long, so that a grower can undo a slip before anyone hears of it.
const grace = 2m

table Topic | words: Str {
  ready     | "is ready to collect"
  on_hold   | "is on hold until we have more wood"
  canceled  | "has been canceled by the nursery"
  message   | "has a message from the nursery"
  renamed   | "has a message from the nursery about a change to its variety"
}

table topic_of(event: Event, is_by_gardener: Bool) -> Topic? {
  :marked(:take_well) or :marked(:undo_collect) | _ => :ready
  :held or :marked(:fail_to_take) | _               => :on_hold
  :canceled                       | false           => :canceled
  :message                        | false           => :message
  :renamed(_)                     | false           => :renamed
  _                               | _               => none
}

table is_still_true(topic: Topic, stage: Stage) -> Bool {
  :ready                            | :ready   => true
  :on_hold                          | :on_hold => true
  :canceled or :message or :renamed | _        => true
  _                                 | _        => false
}

// An email is dropped if the order has left its stage, so every way into that stage has to queue
// one.
claim every step: Step {
  every is_by_gardener: Bool {
    topic = topic_of(:marked(step), is_by_gardener)
    (topic == :ready) == (step.to is :ready) and (topic == :on_hold) == (step.to is :on_hold)
  }
}

data News { number: Int, topic: Topic }

News is Json { is_saved = true }

data Outbox {}

Outbox is jobs.Queue {
  name = "news"
  Value = News
}

// Call this in the change that records the event. It replaces any unsent email that says the same.
pub fn queue(edit tx: Tx, number: Int, order: Order, event: Event) {
  topic = topic_of(event, is_by_gardener: tx.user_id == order.gardener_id) else return
  if event is :renamed(renaming) and not is_open_for(order, renaming.wood_id) { return }
  owner = "{number} {topic.name}"
  Outbox {}.remove_for(edit tx, owner)
  Outbox {}.add(edit tx, owner, News { number, topic })
}

fn is_open_for(order: Order, variety: Str) -> Bool {
  order.request.variety == variety and order.stage is not :collected | :canceled
}

// Runs until the server stops. `account_mail.send_links` logs what's wrong with the settings.
pub fn send_all() {
  (mailer, site_url) = (mail_settings.mailer(), mail_settings.site_url()) catch _ { return }
  Outbox {}.run_calls(database, :one_peer, job => send(mailer, site_url, job))
}

fn send(mailer: Mailer, site_url: Href, job: jobs.Job<News>) {
  early_by = job.added_at + grace - Clock.now()
  if early_by > 0s { fail jobs.again_in(early_by) }

  News { number, topic } = job.value
  order = database.state().order(number)
  if not is_still_true(topic, order.stage) { return }
  gardener = database.members().get(order.gardener_id) else return
  address = smtp.Address.parse_international(gardener.name)
    else fail jobs.give_up(error.other("the gardener's address can't be mailed"))

  variety = trees.wood_of(database.state(), order.request.variety).name
  link: Href = "{site_url}/trees/{number}"
  email = smtp.Mail {
    sender: smtp.Mailbox { name: "", address: mailer.sender },
    to: [smtp.Mailbox { name: "", address }],
    subject: "Order {number} {topic.words}",
    text: "Your {variety} tree {topic.words}.\n\n{link}\n",
  }

  with mail.Transport = mailer.relay { jobs.require_sent(mail.try_send("", email)) }
}
