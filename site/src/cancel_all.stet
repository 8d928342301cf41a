// The way to cancel all of one gardener's orders together, or all of one lot's.
import calls
import widgets/dialog
import ../../src/clearing { Batch }
import ../../src/lots
import ./order_parts { NameAndAddress }

fn title_for(batch: Batch) -> Str {
  if batch.lot is none { "Cancel this gardener's orders" } else { "Cancel this lot's trees" }
}

// The dialog outlasts the button, so that they're told if the last order has gone meanwhile.
pub view CancelAllButton(name: Str, address: Str, batch: Batch) {
  var is_asking = false

  if not batch.numbers.is_empty() {
    <button class="small" on.click={@is_asking = true}>{title_for(batch)}</button>
  }
  if @is_asking {
    <CancelAllDialog name={name} address={address} batch={batch} on.close={@is_asking = false}/>
  }
}

// The count is first shown here, so only a change while this is open stops the press.
view CancelAllDialog(name: Str, address: Str, batch: Batch, on.close) {
  live decision = calls.deciding_on(batch)
  live count = batch.numbers.size

  <dialog.AlertDialog aria-label="{title_for(batch)}?" on.close={on.close()}>
    <h2>"{title_for(batch)}?"</h2>
    <form
      on.submit={
        if batch.lot is none {
          await Server.clearing.cancel_all(@decision.seen, form)
        } else {
          await Server.lots.cancel(@decision.seen, form)
        }
        on.close()
      }
    >
      <div class="stack">
        <p><NameAndAddress name={name} address={address}/></p>
        <p class="alert warning" role="status">
          "{@count.with_noun("order", "orders")} will be canceled."
        </p>
        <p>
          "That's all of {if batch.lot is none { "theirs" } else { "the lot's" }} that are waiting to be grafted or on hold. Their wood goes to whoever is next. This can't be undone."
        </p>
      </div>
      <div><label>"Reason (optional)" <textarea name="remark"></textarea></label></div>
      <footer>
        <button type="button" on.click={on.close()}>"Keep them"</button>
        <button class="danger" disabled={@count == 0}>"Yes, cancel them"</button>
      </footer>
    </form>
  </dialog.AlertDialog>
}
