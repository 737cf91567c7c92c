// One bridge.
import icons { Icon }
import ../../src/bridges { Details }
import ../../src/looks
import ./layout { Shell }
import ./reports_table { ReportsTable }

view BridgeScreen(id: Text) at "/bridges/{id}" in Shell {
  live details = await Server.bridges.details(id)
  live reports = await Server.looks.at_bridge(id)

  <title>{@details.name}</title>
  <header>
    <hgroup><h1>{@details.name}</h1><p>{whereabouts(@details)}</p></hgroup>
    <a class="button primary" href="/report/{id}"><Icon name={icons.flashlight}/>"Report a look"</a>
  </header>
  <section>
    <h2>"Reports"</h2>
    <ReportsTable reports={@reports}/>
  </section>
}

fn whereabouts(details: Details) -> Text {
  parts: List<Text> = [details.number, details.route, details.county]
  parts.filter(part => not part.is_blank()).join(" · ")
}
