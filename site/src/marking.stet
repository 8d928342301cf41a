// The buttons with which a grower marks an order off, or drops its bridge.
import calls { Seen }
import icons { Icon }
import widgets/dialog
import ../../share/stages { Stage, Step }
import ../../src/bench { DirectRoot }
import ../../src/orders { Summary, Version }
import ./undoing

pub table steps_forward(stage: Stage) -> List<Step> {
  :waiting => [:graft]
  :grafted => [:fail_to_take, :take_well]
  :ready   => [:collect]
  else     => []
}

fn steps_back(stage: Stage) -> List<Step> {
  Step.all.filter_map(step => step.undo()).filter(step => step.from == stage)
}

// `subject` says what it marks. A step that moves a tree on has a tick, and is the main button
// wherever these are prominent.
pub view StepButton(step: Step, subject: Str, is_prominent: Bool, ...button) {
  live is_progress = step.undo() is not none

  <button class.primary={is_prominent and @is_progress} aria-label="{step.label}: {subject}" ...>
    if @is_progress { <Icon name={icons.check}/> }
    {step.label}
  </button>
}

// A graft as it was when the grower pressed "It failed".
pub data Failure { seen: Seen<Version>, root: Text }

// `is_alone` is for an order's own screen, which has room for the steps back too.
pub view StepButtons(order: Summary, is_alone: Bool = false, on.failure: Failure) {
  live decision = calls.deciding_on(order.version)
  live back = if is_alone { steps_back(order.stage) } else { [] }

  <div class="row steps screen-only">
    for step in @back + steps_forward(order.stage) {
      <StepButton
        step={step}
        subject="order {order.number}"
        is_prominent={is_alone}
        on.click={
          if step is :fail_to_take {
            root = order.tree.root else panic("a grafted order has a root")
            on.failure(Failure { seen: @decision.seen, root })
          } else {
            undoing.offer(:own_button, [await Server.bench.mark(@decision.seen, step)], step)
          }
        }
      />
    }
  </div>
}

pub view DirectGraftNotice(order: Summary, root: DirectRoot) {
  live decision = calls.deciding_on(order.version)
  live choice = calls.deciding_on(root)

  <div class="alert success row">
    <span>
      "Order {order.number} no longer needs its bridge. {order.tree.variety} can go straight onto {root.name}."
    </span>
    <button
      class="small end screen-only"
      aria-label="Graft order {order.number} directly"
      on.click={await Server.bench.drop_bridge(@decision.seen, @choice.seen)}
    >
      "Graft it directly"
    </button>
  </div>
}

// The screen draws this, so that it outlasts the order's row. The grower is then told if someone
// else has marked the order meanwhile.
pub view FailureDialog(failure: Failure, on.close) {
  var is_alive = false
  live title = "Did the graft for order {failure.seen.value.number} fail?"

  <dialog.AlertDialog aria-label={@title} on.close={on.close()}>
    <h2>{@title}</h2>
    <form
      data-never-store=""
      on.submit={
        if @is_alive {
          await Server.bench.save_root(failure.seen)
        } else {
          _ = await Server.bench.mark(failure.seen, :fail_to_take)
        }

        // Like any mark, this ends the offer for the one before it. It has none of its own.
        undoing.offer.stop_for(:own_button)
        on.close()
      }
    >
      <p>
        "It goes back on the bench list with fresh wood, or on hold if there's none. This can't be undone."
      </p>
      <div>
        <label><input type="checkbox" checked={edit @is_alive}/>"The root is alive"</label>
        <small class="muted" role="status">
          if @is_alive {
            "The {failure.root} root goes back into stock, and this order has first claim on it."
          } else {
            "The {failure.root} root is written off."
          }
        </small>
      </div>
      <footer>
        <button type="button" on.click={on.close()}>"Cancel"</button>
        <button class="danger">"Yes, it failed"</button>
      </footer>
    </form>
  </dialog.AlertDialog>
}
