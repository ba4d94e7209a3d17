// The first screen, which lists the park's trackways.
import icons { Icon }
import ../../src/account
import ../../src/overview { Summary }
import ./footprint { Footprint }
import ./layout { Shell }
import ./spot_dialog { CheckNote }
import ./trackway_card { TrackwayCard }
import ./trackway_form { NewTrackwayDialog }
import ./wording

view HomeScreen() at "/" in Shell {
  live summaries = await Server.overview.list()
  live me = await Server.account.me()
  var is_adding = false

  <title>"Trackways"</title>
  <header>
    <h1>"Trackways"</h1>
    if @me.is_scientist {
      <button class="primary" on.click={@is_adding = true}>
        <Icon name={icons.plus}/>"New trackway"
      </button>
    }
  </header>
  if @summaries.is_empty() {
    <div class="empty">
      <Icon name={icons.footprints}/>
      <h2>"No trackways yet"</h2>
      if @me.is_scientist {
        <p>"Add the first one, and then invite the rangers who will measure it."</p>
      } else {
        <p>"Once the scientist has added one, you can report its prints here."</p>
      }
    </div>
  } else {
    <div class="columns">
      <ul class="wide stack cards">
        for summary in @summaries {
          <TrackwayCard summary={summary} is_scientist={@me.is_scientist}/>
        }
      </ul>
      <PlacesToLook summaries={@summaries}/>
    </div>
  }
  if @is_adding { <NewTrackwayDialog on.close={@is_adding = false}/> }
}

view PlacesToLook(summaries: List<Summary>) {
  live has_any = summaries.any(it => it.spots.any(spot => spot.checked?.verdict == :look_here))

  <aside class="stack places">
    <h2>"Places to look"</h2>
    if not @has_any {
      <p class="muted">
        "When the scientist wants a predicted print looked for, it's listed here."
      </p>
    }
    <ul class="list">
      for summary in summaries {
        for spot in summary.spots {
          if spot.checked is some(check) and check.verdict is :look_here {
            <li>
              <Footprint foot={spot.foot} look={:predicted}/>
              <div>
                <a href="/trackways/{summary.id}">
                  "{summary.name}: {wording.foot_at(spot.foot, spot.at)}"
                </a>
                <CheckNote check={check}/>
              </div>
            </li>
          }
        }
      }
    </ul>
  </aside>
}
