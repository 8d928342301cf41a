// Small parts of an order that several screens show.
import locale
import ../../share/garden { Height, Soil }
import ../../share/stages { Stage }
import ../../src/orders { Summary }
import ../../src/trees { Tree }
import ../../src/wood { Label }
import ./fruit_art { FruitIcon }
import ./tree_drawing

pub view StageBadge(stage: Stage) { <span class="badge {stage.tone}">{stage.label}</span> }

// Two people can have the same name, so growers see the address too. Draw every address with this,
// whose styles keep the name from changing how it reads.
pub view NameAndAddress(name: Str, address: Str) {
  <bdi>{name}</bdi> " " <span class="address">{address}</span>
}

pub fn garden_of(tree: Tree) -> Text { garden_for(tree.height, tree.soil) }

pub fn garden_for(height: Height, soil: Soil) -> Text {
  "{height.label}, for {soil.label.lower_ascii()} soil"
}

pub fn in_words(label: Label) -> Text { "{label.name} ({label.fruit.label.lower_ascii()})" }

pub view LotLink(lot: Int) { <a class="lot-link" href="/lots/{lot}">"Lot {lot}"</a> }

pub view TreeRow(order: Summary) {
  <li>
    <FruitIcon fruit={order.tree.fruit}/>
    <div>
      <a href="/trees/{order.number}"><strong>{tree_drawing.summary(order.tree)}</strong></a>
      <small>
        "Order {order.number} · {garden_of(order.tree)} · {locale.moment_date(order.placed)}"
      </small>
    </div>
    <StageBadge stage={order.stage}/>
  </li>
}

pub view Explanation(tree: Tree) {
  root = tree.root else return

  <p class="why-root">
    <strong>{root}</strong>
    " makes a {tree.height.label.lower_ascii()} tree, {tree.height.span} tall, and is happy in {tree.soil.label.lower_ascii()} soil."
  </p>
  <p class="why-joint">
    if tree.bridge is some(bridge) {
      "It takes two grafts. A short piece of "
      <strong>{bridge}</strong>
      " goes in between, because it joins both. The fruit will be all {tree.variety}."
    } else {
      "{tree.variety} joins it directly, with a single graft."
    }
  </p>
}
