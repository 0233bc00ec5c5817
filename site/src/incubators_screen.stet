// The keeper's incubators.
import ../../src/incubators
import ./layout { Shell }

view IncubatorsScreen() at "/incubators" in Shell {
  live listed = await Server.incubators.list()

  <title>"Incubators"</title>
  <h1>"Incubators"</h1>
  if @listed.is_empty() { <p class="empty">"There are no incubators yet."</p> }
  for incubator in @listed { <h2>{incubator.details.name}</h2> }
}
