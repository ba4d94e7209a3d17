// The first screen, which lists the park's trackways.
import ../../src/trackways
import ./layout { Shell }

view HomeScreen() at "/" in Shell {
  live summaries = await Server.trackways.list()

  <title>"Trackways"</title>
  <h1>"Trackways"</h1>
  if @summaries.is_empty() {
    <div class="empty"><h2>"No trackways yet"</h2></div>
  }
  <ul class="list">
    for summary in @summaries {
      <li><h2>{summary.name}</h2><p class="muted">{summary.animal}</p></li>
    }
  </ul>
}
