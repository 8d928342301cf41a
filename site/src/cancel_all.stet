// A grower's way to cancel all of one gardener's orders together.
import calls
import widgets/dialog
import ../../src/clearing { Batch }
import ./order_parts { Gardener }

// The dialog outlasts the button, so that a grower is told if the last order has gone meanwhile.
pub view CancelAllButton(name: Str, address: Str, batch: Batch) {
  var is_asking = false

  if not batch.numbers.is_empty() {
    <button class="small" on.click={@is_asking = true}>"Cancel this gardener's orders"</button>
  }
  if @is_asking {
    <CancelAllDialog name={name} address={address} batch={batch} on.close={@is_asking = false}/>
  }
}

// The count is first shown here, so only a change while this is open stops the press.
view CancelAllDialog(name: Str, address: Str, batch: Batch, on.close) {
  live decision = calls.deciding_on(batch)
  live count = batch.numbers.size

  <dialog.AlertDialog aria-label="Cancel this gardener's orders?" on.close={on.close()}>
    <h2>"Cancel this gardener's orders?"</h2>
    <form
      on.submit={
        await Server.clearing.cancel_all(@decision.seen, form)
        on.close()
      }
    >
      <div class="stack">
        <p><Gardener name={name} address={address}/></p>
        <p class="alert warning" role="status">
          "{@count.with_noun("order", "orders")} will be canceled."
        </p>
        <p>
          "That's all of theirs that are waiting to be grafted or on hold. Their wood goes to whoever is next. This can't be undone."
        </p>
      </div>
      <div><label>"Reason (optional)" <textarea name="remark"></textarea></label></div>
      <footer>
        <button type="button" on.click={on.close()}>"Keep them"</button>
        <button class="danger" disabled={@count == 0}>"Yes, cancel them"</button>
      </footer>
    </form>
  </dialog.AlertDialog>
}
