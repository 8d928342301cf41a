// The chart on which a grower ticks the pairs that are known to join, one fruit at a time.
import calls
import fields
import icons { Icon }
import extra/data_table { Column }
import widgets/dialog
import widgets/tabs
import ../../share/garden { Fruit }
import ../../src/pairs { ApprovedPair }
import ../../src/stock { Stocked }
import ./layout { Shell }
import ./wood_order { by_name }

view PairsScreen(edit fruit: Fruit? = none, edit all_wood: Bool = false) at "/pairs" in Shell {
  live woods = await Server.stock.list()
  live approved = await Server.pairs.list()
  live varieties = by_name(@woods.filter(it => it.wood.kind is :variety(_)))
  live roots = by_name(@woods.filter(it => it.wood.kind is :root(_)))
  live fruits = Fruit.all.filter(one => @varieties.any(it => it.wood.fruit == one))
  live shown = @fruits.first_where(one => one == @fruit) else @fruits.first() else Fruit.apple
  live uppers = @varieties.filter(it => it.wood.fruit == @shown)

  // Wood of another fruit gets a column once it's in a pair here, as a plum root may be for
  // apricots.
  live partners =
    Set.of(@approved.filter(pair => @uppers.any(it => it.id == pair.upper)).map(pair => pair.lower))

  fn has_column(lower: Stocked) -> Bool {
    @all_wood or lower.wood.fruit == @shown or @partners.has(lower.id)
  }

  <title>"Pairs"</title>
  <header>
    <hgroup>
      <h1>"Pairs that join"</h1>
      <p>
        "Tick each pair that you trust. No tree is offered with a joint that isn't ticked here."
      </p>
    </hgroup>
    <label>
      <input type="checkbox" role="switch" checked={edit @all_wood}/>"Show other fruits' wood"
    </label>
  </header>
  if @fruits.is_empty() {
    <p class="empty">
      "There's nothing to pair yet." <a href="/stock">"Add some wood to the stock"</a>
    </p>
    return
  }
  <tabs.Tabs
    id="fruits"
    aria-label="Fruit"
    items={@fruits}
    selected={@shown}
    on.select={@fruit = value}
  >
    view label(one) { {one.plural} }
  </tabs.Tabs>
  <tabs.Panel id="fruits" class="stack charts">
    <Chart
      title="On a root"
      uppers={@uppers}
      lowers={@roots.filter(it => has_column(it))}
      approved={@approved}
    >
      "The variety in each row can be grafted straight onto the roots that are ticked."
    </Chart>
    <Chart
      title="On a bridge"
      uppers={@uppers}
      lowers={@varieties.filter(it => has_column(it))}
      approved={@approved}
    >
      "The variety in each row can sit on top of those that are ticked. The bridge needs its own tick on a root."
    </Chart>
  </tabs.Panel>
}

data ChartRow { id: Text, name: Text }

ChartRow is fields.Fields

// Each lower wood's column has its id as its field.
fn chart_columns(lowers: [Stocked]) -> List<Column> {
  first: List<Column> = [data_table.column("name", "Variety", sortable: false)]
  first + lowers.map(it => data_table.column(it.id, it.wood.name, has_data: false))
}

view Chart(
  title: Str,
  uppers: List<Stocked>,
  lowers: List<Stocked>,
  approved: List<ApprovedPair>,
  children: view(),
) {
  live rows = uppers.map(it => ChartRow { id: it.id, name: it.wood.name })
  live table = data_table.table(@rows, row => row.id, chart_columns(lowers))

  <section class="stack chart" aria-label={title}>
    <hgroup><h2>{title}</h2><p>children()</p></hgroup>
    <data_table.Table table={@table} label={title} cards={false}>
      view cell(row, field) {
        match lowers.first_where(it => it.id == field) {
          none => <strong>{row.name}</strong>
          some(lower) => if lower.id != row.id {
            <Tick
              name="{row.name} on {lower.wood.name}"
              approved={approved.first_where(it => it.upper == row.id and it.lower == lower.id)}
              on.approve={await Server.pairs.approve(row.id, lower.id)}
            />
          }
        }
      }
    </data_table.Table>
    if @table.page_count > 1 {
      <data_table.Footer table={@table} label="Pages of {title}"/>
    }
  </section>
}

view Tick(name: Str, approved: ApprovedPair?, on.approve) {
  live waiting = approved?.waiting else 0

  action toggle() {
    skip if running

    pair = copy (approved else return await on.approve())
    if pair.waiting == 0 or await confirm_withdrawal(name, pair.waiting) {
      // allow(unchecked-edit): The question has just told them this copy's count.
      await Server.pairs.withdraw(calls.Seen.of(pair))
    }
  }

  <div class="row">
    <button
      class="plain tick"
      aria-label={name}
      aria-pressed={approved is not none}
      on.click={toggle()}
    >
      <Icon name={icons.check}/>
    </button>
    if @waiting > 0 { <small class="muted">"{@waiting} to graft"</small> }
  </div>
}

fn confirm_withdrawal(name: Str, waiting: Int) -> Bool {
  await dialog.confirm(
    "Withdraw {name}?",
    detail: "This joint is in {waiting.with_noun("order", "orders")} on the bench list. Each will get other wood, or go on hold if there's none.",
    accept: "Withdraw it",
    is_destructive: true,
  )
}
