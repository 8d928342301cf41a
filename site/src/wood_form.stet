// The dialogs in which a grower describes a root or a variety.
import calls
import editing { Draft }
import widgets/dialog
import ../../share/garden { Fruit, Height, Soil }
import ../../src/stock { Stocked }
import ../../src/wood { Kind, Root, Wood }
import ./layout { Field }

pub view NewWoodDialog(kind: Kind, on.close) {
  var draft = Draft<Wood>.blank().preset((edit new) => {
    new.fruit.set(:apple)
    new.kind.set(kind)
  })

  live title = if kind is :root(_) { "New root" } else { "New variety" }

  <dialog.Dialog aria-label={@title} on.close={on.close()}>
    <h2>{@title}</h2>
    <form
      edits={edit @draft}
      key={@title}
      on.submit={
        _ = await Server.stock.add(form)
        on.close()
      }
    >
      <WoodFields wood={edit @draft}/>
      <footer>
        <button type="button" on.click={on.close()}>"Cancel"</button>
        <button class="primary">"Add to stock"</button>
      </footer>
    </form>
  </dialog.Dialog>
}

pub view EditWoodDialog(stocked: Stocked, on.close) {
  var draft = Draft.of(stocked.wood)
  live decision = calls.deciding_on(stocked)
  live is_renamed = @draft.name.value()?.trim() != stocked.wood.name.trim()
    or @draft.fruit.value() != stocked.wood.fruit

  action remove() {
    skip if running

    question = "Remove {stocked.wood.name} from the stock list?"
    if await dialog.confirm(question, accept: "Remove it", is_destructive: true) {
      await Server.stock.remove(@decision.seen)
    }
  }

  <dialog.Dialog aria-label="Edit {stocked.wood.name}" on.close={on.close()}>
    <h2>{stocked.wood.name}</h2>
    <form
      edits={edit @draft}
      key={stocked.id}
      on.submit={
        await Server.stock.update(stocked.id, form)
        on.close()
      }
    >
      <WoodFields wood={edit @draft}/>
      if @is_renamed { <RenamingNotice stocked={stocked}/> }
      if stocked.reserved > 0 {
        <ReservedNotice
          reserved={stocked.reserved}
          on_hand={@draft.on_hand.value()}
          is_root={stocked.wood.kind is :root(_)}
        />
      }
      <footer>
        <button type="button" class="ghost danger apart" on.click={remove()}>"Remove"</button>
        <button type="button" on.click={on.close()}>"Cancel"</button>
        <button class="primary">"Save"</button>
      </footer>
    </form>
  </dialog.Dialog>
}

view RenamingNotice(stocked: Stocked) {
  <p class="alert" class.warning={stocked.named_by > 0} role="status">
    "{stocked.named_by.with_noun("order names", "orders name")} {stocked.wood.name}. "
    if stocked.named_by > 0 { "This change will be written in each one's diary. " }
    "If it's a different variety, add it as a new wood instead."
  </p>
}

view ReservedNotice(reserved: Int, on_hand: Int?, is_root: Bool) {
  live missing = reserved - (on_hand else reserved)

  <p class="alert" class.warning={@missing > 0} role="status">
    "Orders have reserved {reserved.with_noun("piece", "pieces")}. "
    if @missing > 0 {
      "With this count, {@missing} of them will get other wood or go on hold, starting with the newest."
    } else if is_root {
      "If it stops suiting their gardens, they'll get other wood or go on hold."
    }
  </p>
}

view WoodFields(edit wood: Draft<Wood>) {
  <Field label="Name" value={edit @wood.name} required autocomplete="off" autofocus/>
  <div class="field-pair">
    <label>
      "Fruit"
      <select value={edit @wood.fruit}>
        for fruit in Fruit.all { <option value={fruit.name}>{fruit.label}</option> }
      </select>
    </label>
    <Field label="Pieces on hand" inputmode="numeric" value={edit @wood.on_hand} required/>
  </div>
  <div>
    <label>"Description for gardeners" <textarea value={edit @wood.about}></textarea></label>
  </div>
  if @wood.kind.root.is_on() {
    <RootFields root={edit @wood.kind.root}/>
  } else {
    <label>
      <input type="checkbox" role="switch" checked={edit @wood.kind.variety.is_offered}/>
      "Gardeners can order it"
    </label>
    <small class="muted">"Turn this off to keep it for bridging only."</small>
  }
}

view RootFields(edit root: Draft<Root>) {
  <label>
    "Height of the tree"
    <select value={edit @root.height}>
      for height in Height.all {
        <option value={height.name}>"{height.label}, {height.span}"</option>
      }
    </select>
  </label>
  <fieldset>
    <legend>"Soils that it tolerates"</legend>
    <div class="row soils">
      for soil in Soil.all {
        <label>
          <input type="checkbox" value={soil.name} checked={edit @root.soils}/>{soil.label}
        </label>
      }
    </div>
  </fieldset>
}
