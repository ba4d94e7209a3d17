// Draws all of a trackway's seasons together, above a lane for each season.
import icons { Icon }
import ../../share/measures { in_meters }
import ../../share/predictions { Spot }
import ../../share/seasons
import ../../share/seasons { Season }
import ../../src/surveys { ListedReport, Survey }
import ../../src/trail { Gap, Print }
import ./axis { Axis }
import ./footprint { Footprint, look_of }
import ./wording

// `on.print` gets the id of the print that's pressed, and `on.spot` the prediction.
pub view Drawing(survey: Survey, on.print: Text, on.spot: Spot) {
  if survey.trail.prints.first() is some(first) and survey.trail.prints.last() is some(last) {
    <Lanes
      survey={survey}
      from={first.place.at}
      to={last.place.at}
      on.print={on.print(value)}
      on.spot={on.spot(value)}
    />
  } else {
    <div class="bare sand">
      <Footprint foot={:left} look={:predicted}/>
      <h2>"Nothing but sand, so far"</h2>
      <p>
        "Run a tape along the line, and report the distance and the foot of each print that you can see."
      </p>
    </div>
  }
}

view Lanes(survey: Survey, from: Int, to: Int, on.print: Text, on.spot: Spot) {
  var chosen: Season? = none
  var shows_all = false
  live seasons_seen = Set.of(survey.reports.map(season_of)).keys().sorted()

  // A chosen season's last report may have been withdrawn since.
  live lit = reports_in(survey, @seasons_seen.first_where(season => season == @chosen))

  roomy = Axis.around(from, to, survey.trail.rhythm?.usual_step)
  axis = if @shows_all { roomy.squeezed() } else { roomy }

  <figure class="drawing card" class.squeezed={@shows_all}>
    <div class="scroller" tabindex="0" role="group" aria-label="The trackway, from above">
      <div class="lanes" style.min-width="{axis.pixels + 120}px">
        <div class="lane">
          <div class="lane-name feet"><span>"Left"</span><span>"Right"</span></div>
          <div class="strip ground">
            for gap in survey.trail.gaps key gap.from.id { <Band gap={gap} axis={axis}/> }
            for spot in survey.spots {
              <SpotMark spot={spot} axis={axis} on.open={on.spot(spot)}/>
            }
            for print in survey.trail.prints {
              <PrintMark
                print={print}
                axis={axis}
                is_faded={not print.report_ids.any(id => @lit.has(id))}
                on.open={on.print(print.id)}
              />
            }
          </div>
        </div>
        <Ruler axis={axis}/>
        for season in @seasons_seen key season.label() {
          <SeasonLane
            season={season}
            reports={survey.reports.filter(report => season_of(report) == season)}
            axis={axis}
            is_chosen={@chosen == season}
            on.toggle={@chosen = if @chosen == season { none } else { season }}
          />
        }
      </div>
    </div>
    <figcaption>
      <Legend/>
      <span class="extent">"{in_meters(from)} to {in_meters(to)}"</span>
      <label>
        <input type="checkbox" role="switch" checked={edit @shows_all}/> "Fit to the screen"
      </label>
    </figcaption>
  </figure>
}

fn season_of(report: ListedReport) -> Season { seasons.of(report.sighting.seen_on) }

// The ids of a season's reports, or of all of them if no season is chosen.
fn reports_in(survey: Survey, season: Season?) -> Set<Text> {
  Set.of(survey.reports.filter(it => season is none or season_of(it) == season).map(it => it.id))
}

view PrintMark(print: Print, axis: Axis, is_faded: Bool, on.open) {
  live place = print.place

  <button
    class="plain mark print {@place.foot.name}"
    class.faded={is_faded}
    style.left="{axis.percent(@place.at)}%"
    style.width="{1.7 * axis.step_percent()}%"
    aria-label={wording.describe(print)}
    title={wording.describe(print)}
    on.click={on.open()}
  >
    <Footprint foot={@place.foot} look={look_of(print)}/>
    <span class="name">{print.name else ""}</span>
  </button>
}

view SpotMark(spot: Spot, axis: Axis, on.open) {
  live label = "Predicted {wording.foot_at(spot.foot, spot.at)}"

  <button
    class="plain mark prediction {spot.foot.name}"
    class.ruled-out={spot.checked?.verdict == :nothing_there}
    style.left="{axis.percent(spot.at)}%"
    style.width="{1.7 * axis.step_percent()}%"
    aria-label={@label}
    title={@label}
    on.click={on.open()}
  >
    <Footprint foot={spot.foot} look={:predicted}/>
    match spot.checked?.verdict {
      none => <span>"?"</span>
      some(:look_here) => <Icon name={icons.flag} class="flag"/>
      some(:nothing_there) => <Icon name={icons.x}/>
    }
  </button>
}

view Band(gap: Gap, axis: Axis) {
  live left = axis.percent(gap.from.place.at)

  if gap.reading != :overlap {
    <span
      class="band"
      class.sand={gap.reading is :hidden(_)}
      class.puzzle={gap.reading is not :hidden(_)}
      style.left="{@left}%"
      style.width="{axis.percent(gap.to.place.at) - @left}%"
      title={wording.reason_for(gap)}
    ></span>
  }
}

view Ruler(axis: Axis) {
  <div class="lane">
    <div class="lane-name">"Meters"</div>
    <div class="strip ruler">
      for at in axis.ticks() {
        <span class="tick" style.left="{axis.percent(at)}%">"{F64(at) / 100.0}"</span>
      }
    </div>
  </div>
}

view SeasonLane(
  season: Season,
  reports: List<ListedReport>,
  axis: Axis,
  is_chosen: Bool,
  on.toggle,
) {
  <div class="lane season">
    <button class="lane-name plain" aria-pressed={is_chosen} on.click={on.toggle()}>
      {season.label()}
    </button>
    <div class="strip">
      for report in reports {
        (foot, at) = (report.sighting.foot, report.sighting.distance.units)
        <span
          class="dot {foot.name}"
          style.left="{axis.percent(at)}%"
          title="{report.ranger}: {wording.foot_at(foot, at)}"
        ></span>
      }
    </div>
  </div>
}

view Legend() {
  <span><Footprint foot={:left} look={:named}/>"Named"</span>
  <span><Footprint foot={:left} look={:unnamed}/>"Not named yet"</span>
  <span><Footprint foot={:left} look={:predicted}/>"Predicted"</span>
  <span><Icon name={icons.flag} class="flag"/>"Look here"</span>
  <span><i class="swatch sand"></i>"Prints would fit"</span>
  <span><i class="swatch puzzle"></i>"Doesn't fit"</span>
}
