// What has happened to an order, and a form for writing to whoever else can see it.
import locale
import ../../src/diary { Event }
import ../../src/orders { Line, Side }
import ./order_parts { in_words }

table headline(event: Event) -> Str {
  :ordered               => "Ordered, and the wood reserved"
  :replanned             => "Other wood reserved"
  :held                  => "Put on hold, for want of wood"
  :marked(:graft)        => "Grafted"
  :marked(:take_well)    => "The graft took"
  :marked(:fail_to_take) => "The graft didn't take"
  :root_saved            => "The graft didn't take, but the root was saved"
  :marked(:collect)      => "Collected"
  :marked(:undo_graft)   => "Correction: not grafted yet"
  :marked(:undo_ready)   => "Correction: not ready yet"
  :marked(:undo_collect) => "Correction: not collected yet"
  :canceled              => "Canceled"
  :message               => "Message"
  :renamed(_)            => "Wood renamed"
}

// This is drawn on the headline's row, where nothing that anyone types can go.
view SideBadge(side: Side) {
  <span class="badge" class.primary={side is :nursery}>"From the {side.name}"</span>
}

pub view Diary(number: Int, lines: List<Line>) {
  <h2>"Diary"</h2>
  <ol class="diary">
    for i, line in lines key i {
      <li>
        <strong>{headline(line.event)}</strong>
        if line.author is some(author) { " " <SideBadge side={author.side}/> }
        <small class="muted">
          {locale.date_time(line.at)}
          if line.author is some(author) { " · " <bdi>{author.name}</bdi> }
        </small>
        if line.event is :renamed(renaming) {
          <div class="renaming">"{in_words(renaming.was)} is now {in_words(renaming.now)}."</div>
        }
        if not line.remark.is_blank() { <p>{line.remark}</p> }
      </li>
    }
  </ol>
  <form
    on.submit={
      await Server.orders.write(number, form)
      form.reset()
    }
  >
    <div><label>"Add a message" <textarea name="remark" rows="2"></textarea></label></div>
    <div class="row">
      <small class="muted">"Only the gardener and the nursery can read it."</small>
      <button class="end">"Send"</button>
    </div>
  </form>
}
