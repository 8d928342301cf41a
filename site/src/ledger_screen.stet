// Every order, for a grower to search.
import fields
import locale
import extra/data_table { Column, FilterOption, Query }
import ../../share/stages { Stage }
import ../../src/ledger { Listed }
import ./layout { Shell }
import ./order_parts { LotLink, NameAndAddress, StageBadge }
import ./tree_drawing

data LedgerLine {
  number: Int,
  lot: Int?,
  tree: Text,
  gardener: Text,
  address: Text,
  placed: Text,
  stage: Stage,
}

LedgerLine is fields.Fields

fn LedgerLine.new(listed: Listed) -> LedgerLine {
  order = listed.summary
  LedgerLine {
    number: order.number,
    lot: order.lot,
    tree: tree_drawing.summary(order.tree),
    gardener: order.gardener,
    address: listed.address,
    placed: locale.moment_date(order.placed),
    stage: order.stage,
  }
}

fn columns() -> List<Column> {
  stages = Stage.all.map(stage => FilterOption { value: stage.name, label: stage.label })
  [
    data_table.column("number", "Order", width: 88),
    data_table.column("tree", "Tree", cell_class: "wrap"),
    data_table.column("gardener", "For", cell_class: "wrap"),
    data_table.column("placed", "Placed"),
    data_table.column("stage", "Stage", options: stages),
  ]
}

view LedgerScreen(
  edit search: Text = "",
  edit filter: Text = "",
  edit sort: Text = "",
  edit page: Int = 1,
  edit page_size: Int = 25,
) at "/orders" in Shell {
  live query = Query {
    search: @search,
    filter: @filter,
    sort: @sort,
    page: @page,
    page_size: @page_size,
  }

  // This repeats `query`, since it's sent before the screen is drawn. So it can use the screen's
  // parameters, but not its live values.
  live found = await Server.ledger.page(Query {
    search: @search,
    filter: @filter,
    sort: @sort,
    page: @page,
    page_size: @page_size,
  })

  live table = data_table.table(
    @found.rows.map(listed => LedgerLine(listed)),
    line => "{line.number}",
    columns(),
    @query,
    default_sort: "-number",
    server_total: @found.total,
    is_loading: @found.query != @query,
    on.query: (@search, @filter, @sort, @page, @page_size) = value.parts(),
  )

  <title>"All orders"</title>
  <header>
    <hgroup><h1>"All orders"</h1><p>"Search by number, gardener or wood."</p></hgroup>
  </header>
  <data_table.DataTable table={@table} label="Orders" empty="Nobody has ordered a tree yet.">
    view cell(line, field) {
      match field {
        "number" => {
          <a class="row-link" href="/trees/{line.number}">"No. {line.number}"</a>
          if line.lot is some(lot) { <div><LotLink lot={lot}/></div> }
        }
        "gardener" => <NameAndAddress name={line.gardener} address={line.address}/>
        "stage" => <StageBadge stage={line.stage}/>
        else => "{@table.cell_text(line, field)}"
      }
    }
  </data_table.DataTable>
}
