// The first screen, which lists the park's trackways.
import icons { Icon }
import ../../src/account
import ../../src/trackways
import ./layout { Shell }
import ./trackway_form { NewTrackwayDialog }

view HomeScreen() at "/" in Shell {
  live summaries = await Server.trackways.list()
  live me = await Server.account.me()
  var is_adding = false

  <title>"Trackways"</title>
  <header>
    <h1>"Trackways"</h1>
    if @me.is_scientist {
      <button class="primary" on.click={@is_adding = true}>
        <Icon name={icons.plus}/>"New trackway"
      </button>
    }
  </header>
  if @summaries.is_empty() {
    <div class="empty">
      <Icon name={icons.footprints}/>
      <h2>"No trackways yet"</h2>
      if @me.is_scientist {
        <p>"Add the first one, and then invite the rangers who will measure it."</p>
      } else {
        <p>"Once the scientist has added one, you can report its prints here."</p>
      }
    </div>
  }
  <ul class="list">
    for summary in @summaries {
      <li>
        <h2><a href="/trackways/{summary.id}">{summary.name}</a></h2>
        <p class="muted">{summary.animal}</p>
      </li>
    }
  </ul>
  if @is_adding { <NewTrackwayDialog on.close={@is_adding = false}/> }
}
