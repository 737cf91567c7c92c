// The list of bridges.
import icons { Icon }
import extra/data_table { Query, column }
import ../../src/account
import ../../src/bridges { ListedBridge }
import ./bridge_forms { NewBridgeDialog }
import ./layout { Shell }

view BridgesScreen(
  edit search: Text = "",
  edit filter: Text = "",
  edit sort: Text = "",
  edit page: Int = 1,
  edit page_size: Int = 25,
) at "/" in Shell {
  live duties = await Server.account.my_duties()
  live found = await Server.bridges.list(Query {
    search: @search,
    filter: @filter,
    sort: @sort,
    page: @page,
    page_size: @page_size,
  })

  live query = Query {
    search: @search,
    filter: @filter,
    sort: @sort,
    page: @page,
    page_size: @page_size,
  }

  live columns = [column("name", "Bridge"), column("route", "Route"), column("county", "County")]
  live table = data_table.table(
    @found.rows,
    listed => listed.id,
    @columns,
    @query,
    default_sort: "name",
    server_total: @found.total,
    is_loading: @found.query != @query,
    on.query: (@search, @filter, @sort, @page, @page_size) = value.parts(),
  )
  var is_adding = false

  <title>"Bridges"</title>
  <header>
    <hgroup>
      <h1>"Bridges"</h1>
      <p>"Each one's years of reports, folded onto one calendar."</p>
    </hgroup>
    if @duties.has(:keep_bridges) {
      <button on.click={@is_adding = true}><Icon name={icons.plus}/>"Add a bridge"</button>
    }
  </header>
  <data_table.DataTable
    table={@table}
    label="Bridges"
    empty="The office hasn't added any bridges yet."
  >
    view cell(listed, field) { <BridgeCell listed={listed} field={field}/> }
  </data_table.DataTable>
  if @is_adding { <NewBridgeDialog on.close={@is_adding = false}/> }
}

view BridgeCell(listed: ListedBridge, field: Str) {
  match field {
    "name" => <div class="titled">
      <a class="row-link" href="/bridges/{listed.id}">{listed.details.name}</a>
      <small>{listed.details.number}</small>
    </div>
    "route" => "{listed.details.route}"
    else => "{listed.details.county}"
  }
}
