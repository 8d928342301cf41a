// The controls on a basket's line, which change its quantity or remove it.
import calls
import icons { Icon }
import unicode
import ../../src/baskets { Wish }
import ../../src/planner { Request }

// What's been typed as a line's quantity, and the reason if that was refused.
pub data Typing { text: Text, refusal: Text? = none }

// A line is here from the first keystroke until its quantity is accepted. The screen keeps this, so
// that the order button can tell.
pub type Unaccepted = Map<Request, Typing>

// `name` is what the line is called in the controls' labels.
pub view QuantityForm(wish: Wish, name: Str, edit unaccepted: Unaccepted) {
  live decision = calls.deciding_on(wish)
  live typing = @unaccepted.get(wish.request)

  // If the line was removed elsewhere and has been added again, its old refusal may not apply.
  task clear_old_refusal {
    if edit @unaccepted.get(wish.request) is some(earlier) { earlier.refusal = none }
  }

  action save() {
    overlap if running

    typed = @typing?.text else return
    quantity = whole_number(typed) else return refuse(typed, "Enter a whole number.")

    // The saved quantity is sent too while another is on its way, since that one would replace it.
    if quantity != wish.quantity or not Server.baskets.set_quantity.pending.is_empty() {
      await Server.baskets.set_quantity(@decision.seen, quantity) catch e {
        return refuse(typed, e.message)
      }
    }

    if is_showing(typed) { @unaccepted.swap_remove(wish.request) }
  }

  fn refuse(typed: Text, reason: Text) {
    if is_showing(typed) {
      @unaccepted[wish.request] = Typing { text: typed, refusal: reason }
    }
  }

  // They may have typed something else while a save was on its way.
  fn is_showing(typed: Text) -> Bool { @unaccepted.get(wish.request)?.text == typed }

  <form class="row" on.submit={save()}>
    <input
      class="quantity"
      inputmode="numeric"
      aria-label="Quantity of {name}"
      aria-invalid={@typing?.refusal is not none}
      value={@typing?.text else "{wish.quantity}"}
      on.input={@unaccepted[wish.request] = Typing { text: value }}
      on.blur={save()}
    />

    // A press leaves the focus in the field, so that a line on its way out isn't saved first.
    <button
      type="button"
      class="ghost icon"
      aria-label="Remove {name}"
      on.mousedown.prevent={}
      on.click={
        await Server.baskets.remove(@decision.seen)
        @unaccepted.swap_remove(wish.request)
      }
    >
      <Icon name={icons.trash_2}/>
    </button>
  </form>
  if @typing?.refusal is some(reason) { <p class="danger refusal" role="alert">{reason}</p> }
}

// A phone's keypad may give the digits of its owner's language.
fn whole_number(typed: Str) -> Int? {
  var plain = ""
  for c in unicode.trim(typed).chars {
    if unicode.digit_value(c) is some(digit) { plain.add("{digit}") } else { plain.push_char(c) }
  }

  plain.to_int()
}

expect [" 12 ", "١٢", "-1"].map(typed => whole_number(typed)) == [some(12), some(12), some(-1)]
expect ["", "1 2", "1.5", "abc"].all(typed => whole_number(typed) is none)
