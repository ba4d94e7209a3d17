// A trackway on the first screen, with a small drawing.
import locale
import ../../share/measures { Foot, in_meters }
import ../../src/overview { Summary }
import ./axis { Axis }
import ./footprint { Footprint, Look }

pub view TrackwayCard(summary: Summary, is_scientist: Bool) {
  live unchecked = summary.spots.count(spot => spot.checked is none)

  <li class="card trackway">
    <header>
      <hgroup>
        <h2><a href="/trackways/{summary.id}">{summary.name}</a></h2>
        <p>{summary.animal}</p>
      </hgroup>
      if is_scientist and summary.unnamed_prints > 0 {
        <span class="badge primary">"{summary.unnamed_prints} to review"</span>
      }
      if is_scientist and @unchecked > 0 {
        <span class="badge warning">"{@unchecked} to check"</span>
      }
    </header>
    <Sketch summary={summary}/>
    <p class="facts">
      <span>{summary.prints.size.with_noun("print", "prints")}</span>
      <span>"{summary.spots.size} predicted"</span>
      if summary.usual_step is some(step) { <span>"{in_meters(step)} step"</span> }
      if summary.last_seen is some(day) { <span>"last seen {locale.date(day)}"</span> }
    </p>
  </li>
}

view Sketch(summary: Summary) {
  <div class="sketch" aria-hidden="true">
    if summary.prints.first() is some(first) and summary.prints.last() is some(last) {
      axis = Axis.around(first.at, last.at, summary.usual_step)
      for i, print in summary.prints key i {
        <Mark axis={axis} at={print.at} foot={print.foot} look={:named}/>
      }
      for spot in summary.spots {
        <Mark axis={axis} at={spot.at} foot={spot.foot} look={:predicted}/>
      }
    } else {
      "Nothing but sand, so far"
    }
  </div>
}

// A longer trackway has smaller prints, so that all of it fits.
view Mark(axis: Axis, at: Int, foot: Foot, look: Look) {
  <span
    class="mark {foot.name}"
    style.left="{axis.percent(at)}%"
    style.width="{axis.step_percent()}%"
  >
    <Footprint foot={foot} look={look}/>
  </span>
}
