// The list of bridges.
import icons { Icon }
import locale
import extra/data_table { Query, column }
import ../../share/calendar { Status }
import ../../src/account
import ../../src/bridges { Overview }
import ../../src/jobs
import ../../src/plans
import ./animals { StatusLabel }
import ./bridge_forms { NewBridgeDialog }
import ./job_list { ConflictAlert }
import ./layout { Shell }
import ./plan_list { PlanAlert }
import ./strip { MonthScale, Strip }

view BridgesScreen(
  edit search: Text = "",
  edit filter: Text = "",
  edit sort: Text = "",
  edit page: Int = 1,
  edit page_size: Int = 25,
) at "/" in Shell {
  live duties = await Server.account.my_duties()
  live jobs = await Server.jobs.unfinished(none)
  live flagged_plans = await Server.plans.flagged_count()

  // An awaited call can only use the screen's parameters, so it can't be given `@query`.
  live found = await Server.bridges.list(query_of(@search, @filter, @sort, @page, @page_size))
  live query = query_of(@search, @filter, @sort, @page, @page_size)
  live columns = [
    column("name", "Bridge"),
    column("county", "Where"),
    column("year", "All years", sortable: false, cell_class: "year-cell"),
    column("window", "Longest window"),
    column("last_look", "Last look", sortable: false),
  ]
  live table = data_table.table(
    @found.rows,
    bridge => bridge.id,
    @columns,
    @query,
    default_sort: "name",
    server_total: @found.total,
    is_loading: @found.query != @query,
    on.query: (@search, @filter, @sort, @page, @page_size) = value.parts(),
  )
  var is_adding = false

  <title>"Bridges"</title>
  <header>
    <hgroup>
      <h1>"Bridges"</h1>
      <p>"Each one's years of reports, folded onto one calendar."</p>
    </hgroup>
    if @duties.has(:keep_bridges) {
      <button on.click={@is_adding = true}><Icon name={icons.plus}/>"Add a bridge"</button>
    }
  </header>
  <ConflictAlert jobs={@jobs}/>
  <PlanAlert flagged={@flagged_plans}/>
  if @found.total == 0 and not @query.is_filtered() and @duties.has(:keep_bridges) {
    <p class="alert">
      <span>"To begin, add a bridge, and " <a href="/people">"invite your colleagues"</a> "."</span>
    </p>
  }
  <data_table.DataTable
    table={@table}
    label="Bridges"
    empty="The office hasn't added any bridges yet."
  >
    view cell(bridge, field) { <BridgeCell bridge={bridge} field={field}/> }
    view filters() {
      <span class="row key">
        for status in Status.all.reversed() { <StatusLabel status={status}/> }
      </span>
    }
  </data_table.DataTable>
  if @is_adding { <NewBridgeDialog on.close={@is_adding = false}/> }
}

fn query_of(search: Text, filter: Text, sort: Text, page: Int, page_size: Int) -> Query {
  Query { search, filter, sort, page, page_size }
}

view BridgeCell(bridge: Overview, field: Str) {
  match field {
    "name" => <div class="titled">
      <a class="row-link" href="/bridges/{bridge.id}">{bridge.details.name}</a>
      <small>{bridge.details.number}</small>
    </div>
    "county" => <div class="titled">
      {bridge.details.county} <small>{bridge.details.route}</small>
    </div>
    "year" => <div><Strip calendar={bridge.calendar}/><MonthScale/></div>
    "window" => if bridge.longest_window is some(window) {
      <div class="titled">{window.length_label()} <small>{window.label()}</small></div>
    } else {
      <span class="muted">"None yet"</span>
    }
    else => if bridge.last_look is some(day) {
      "{locale.date(day)}"
    } else {
      <span class="muted">"Never"</span>
    }
  }
}
