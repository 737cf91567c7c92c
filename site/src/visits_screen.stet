// Where the biologist would like crews to look, soonest first.
import icons { Icon }
import time
import extra/data_table { Query, column }
import ../../share/calendar { Status, overall }
import ../../share/weeks { next_time, week_label, week_of }
import ../../src/account
import ../../src/visits { Visit }
import ./animals { StatusLabel, animals_to_check }
import ./bridge_labels { whereabouts }
import ./layout { Shell }
import ./today

fn status_of(visit: Visit) -> Status { overall(visit.findings.birds, visit.findings.bats) }

view VisitsScreen(edit filter: Text = "") at "/visits" in Shell {
  live duties = await Server.account.my_duties()
  live visits = await Server.visits.list()
  live columns = [
    column("bridge.county", "County", filter: true),
    column("bridge.route", "Route", filter: true),
  ]
  live query = Query { filter: @filter }
  live table = data_table.table(
    @visits,
    visit => "{visit.bridge_id} {visit.week}",
    @columns,
    @query,
    is_paged: false,
    on.query: @filter = value.filter,
  )
  live narrowed = @table.matching_rows()
  live soonest_first = @narrowed.sorted_by(visit => next_time(visit.week, today.today).first_day())
  live open = @soonest_first.filter(visit => status_of(visit) == :unchecked)
  live may_plan = @duties.has(:plan)

  <title>"Visits wanted"</title>
  <hgroup>
    <h1>"Visits wanted"</h1>
    <p>
      "One look on any day of these weeks could open a longer window for work, or help a plan along."
    </p>
  </hgroup>
  if not @visits.is_empty() or @query.is_filtered() {
    <div class="row">
      for place in @columns key place.field {
        <data_table.Filter table={@table} field={place.field}/>
      }
      if @query.is_filtered() {
        <button class="ghost" on.click={@filter = ""}>"Show everywhere"</button>
      }
    </div>
  }
  if @open.is_empty() {
    <p class="empty">
      <Icon name={icons.binoculars}/>
      if @query.is_filtered() {
        "No visits are wanted there."
      } else {
        "No visits are wanted. The biologist asks for them, or saves a plan, on a bridge's page."
      }
    </p>
  }
  <VisitGroup
    title="This week"
    visits={@open.filter(x => is_due(x, today.today))}
    may_plan={@may_plan}
  />
  <VisitGroup
    title="Coming up"
    visits={@open.filter(it => not is_due(it, today.today))}
    may_plan={@may_plan}
  />
  <VisitGroup
    title="Answered"
    visits={@narrowed.filter(it => status_of(it) != :unchecked)}
    may_plan={@may_plan}
  />
}

fn is_due(visit: Visit, day: time.Date) -> Bool { visit.week == week_of(day) }

view VisitGroup(title: Str, visits: List<Visit>, may_plan: Bool) {
  if not visits.is_empty() {
    <section aria-label={title}>
      <h2>{title}</h2>
      <ul class="list">
        for visit in visits key (visit.bridge_id[..], visit.week) row_height 78 {
          <VisitRow visit={visit} may_plan={may_plan}/>
        }
      </ul>
    </section>
  }
}

view VisitRow(visit: Visit, may_plan: Bool) {
  live is_open = status_of(visit) == :unchecked
  live verb = if @is_open { "Cancel" } else { "Clear" }

  <li class="entry">
    <div>
      <a href="/bridges/{visit.bridge_id}">{visit.bridge.name}</a>
      <small>{whereabouts(visit.bridge)}</small>
    </div>
    <div>
      if @is_open {
        {next_time(visit.week, today.today).label(1)}
        <small>"Check for {animals_to_check(visit.findings)}"</small>
        if not visit.plan_titles.is_empty() {
          <small class="wanted-for">
            "For {visit.plan_titles.map(title => "“{title}”").join(", ")}"
          </small>
          if visit.is_asked_by_hand { <small>"Also asked for by hand"</small> }
        }
      } else {
        {week_label(visit.week)}
        <small><StatusLabel status={status_of(visit)}/></small>
      }
    </div>
    <span class="row">
      if @is_open and is_due(visit, today.today) {
        <a
          class="button small"
          href="/report/{visit.bridge_id}"
          aria-label="Report on {visit.bridge.name}"
        >
          "Report"
        </a>
      }
      if may_plan and visit.is_asked_by_hand {
        <button
          class="ghost small"
          aria-label="{@verb} {week_label(visit.week)} at {visit.bridge.name}"
          on.click={await Server.visits.remove(visit.bridge_id, visit.week)}
        >
          if visit.plan_titles.is_empty() { {@verb} } else { "Cancel the request" }
        </button>
      }
    </span>
  </li>
}
