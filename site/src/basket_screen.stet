// Someone's basket: its lines, how their trees would be made, and the form that orders them all.
import calls
import router
import widgets/toasts
import ../../src/baskets { Answer, Contents, Item, Planned }
import ./counting { tally }
import ./fruit_art { FruitIcon }
import ./layout { Shell }
import ./order_parts { garden_for, in_words }
import ./quantity_form { QuantityForm, Unaccepted }
import ./tree_drawing

view BasketScreen() at "/basket" in Shell {
  live contents = await Server.baskets.contents()
  var unaccepted: Unaccepted = Map()

  <title>"Basket"</title>
  <header>
    <hgroup><h1>"Basket"</h1><p>"Nothing is reserved until you order."</p></hgroup>
    <a class="button" href="/">"Add a tree"</a>
  </header>
  if @contents.items.is_empty() {
    <p class="empty">"Your basket is empty."</p>
  } else {
    <div class="stack basket">
      <ul class="list">
        for at, item in @contents.items key item.wish.request {
          <ItemRow item={item} at={at} answer={@contents.answer} unaccepted={edit @unaccepted}/>
        }
      </ul>
      <Checkout contents={@contents} unaccepted={@unaccepted}/>
    </div>
  }
}

fn name_of(item: Item) -> Text {
  "{item.label.name} ({garden_for(item.wish.request.height, item.wish.request.soil)})"
}

view ItemRow(item: Item, at: Int, answer: Answer, edit unaccepted: Unaccepted) {
  live garden = garden_for(item.wish.request.height, item.wish.request.soil)

  <li>
    <FruitIcon fruit={item.label.fruit}/>
    <div class="about">
      <strong>{item.label.name}</strong>
      <small>"{item.label.fruit.label} · {@garden}"</small>
      if item.renamed_from is some(was) {
        <p class="warning">
          "Since you added it, {in_words(was)} has become {in_words(item.label)}."
        </p>
      }
      if not item.is_offered { <p class="danger">"This is no longer on offer."</p> }
      match answer {
        :yes(trees) => for (tree, count) in portions(trees, item) key tree {
          <p class="portion">"{count} × {tree}"</p>
        }
        :short(line, most) if line == at => <p class="danger">"At most {most} would fit."</p>
        else => {}
      }
    </div>
    <QuantityForm wish={item.wish} name={name_of(item)} unaccepted={edit @unaccepted}/>
  </li>
}

// How many of the line's trees go on each root and bridge.
fn portions(trees: [Planned], item: Item) -> List<(Text, Int)> {
  on_line = trees.filter(one => one.request == item.wish.request)
  tally(on_line.map(one => tree_drawing.summary(one.choice.tree)))
}

// The form stays while the basket can't be ordered, and so do its note and its last refusal.
view Checkout(contents: Contents, unaccepted: Unaccepted) {
  live shown: List<Planned> = if contents.answer is :yes(trees) { trees } else { [] }
  live decision = calls.deciding_on(@shown)
  live size = contents.items.sum(item => item.wish.quantity)

  <p class="alert" class.warning={contents.answer is not :yes(_)} role="status">
    {verdict(contents)}
  </p>
  <form
    on.submit={
      to_correct = contents.items.filter(item => unaccepted.has(item.wish.request))
      if not to_correct.is_empty() {
        names = to_correct.map(item => name_of(item)).join(" and of ")
        fail calls.invalid(
          "Nothing was ordered, since the quantity of {names} hadn't been accepted. Correct it or enter it again if need be, and then order."
        )
      }

      is_lot = @size > 1
      number = await Server.baskets.order(@decision.seen, form)
      toasts.show("Thank you. Your order is on the bench list.", kind: :success)
      if is_lot { router.push("/lots/{number}") } else { router.push("/trees/{number}") }
    }
  >
    <div>
      <label>"A note for the grower (optional)" <textarea name="remark" rows="3"></textarea></label>
    </div>
    if contents.answer is :yes(_) {
      <footer><button class="primary">"Order {@size.with_noun("tree", "trees")}"</button></footer>
    }
  </form>
}

fn verdict(contents: Contents) -> Text {
  match contents.answer {
    :yes(trees) => {
      bridges = trees.count(one => one.choice.plan.bridge is not none)
      needs = if bridges == 0 { "no bridge" } else { bridges.with_noun("bridge", "bridges") }
      "We can make everything in this basket, with {needs}."
    }
    :short(line, most) => {
      item = contents.items[line]
      above = if line > 0 { " with the lines above it" } else { "" }
      "We can't make all of these. On line {line + 1}, at most {most} {item.label.name} would fit{above}."
    }
    :off_offer => "Remove what's no longer on offer, and we'll plan the rest."
    :tangled => "These trees compete for wood in too many ways for us to plan them at once. Try splitting them into smaller baskets."
  }
}

expect verdict(Contents { items: [], answer: :tangled }).contains("Try splitting them")
