// The whole park at a glance.
import time
import server/backend { User }
import ../share/predictions { Spot }
import ./access
import ./records { Trackway }
import ./rhythm { Place }
import ./state { State }
import ./surveys { Survey }

pub data Summary {
  key id: Text,
  name: Text,
  animal: Text,
  usual_step: Int?,
  prints: List<Place>,
  spots: List<Spot>,
  unnamed_prints: Int,
  last_seen: time.Date?,
}

export query list(user: User, db: State) -> List<Summary> {
  // Every trackway is listed, with the step, the prints and the predictions of its own survey.
  claim succeeds and result.map(summary => summary.id) == db.trackways.entries().map(it => it.0)
  claim if succeeds {
    every summary in result {
      if surveys.of(user, db, summary.id) returns survey { shows(summary, survey) }
    }
  }

  access.trackways(db, user).map(((id, trackway)) => summarize(trackway, surveys.of(user, db, id)))
}

spec fn shows(summary: Summary, survey: Survey) -> Bool {
  summary.spots == survey.spots
    and summary.usual_step == survey.trail.rhythm.map(it => Int(it.usual_step))
    and summary.prints == survey.trail.prints.map(print => print.place)
}

fn summarize(trackway: Trackway, survey: Survey) -> Summary {
  claim result.id == survey.trackway_id and shows(result, survey)

  Summary {
    id: survey.trackway_id,
    name: trackway.name,
    animal: trackway.animal,
    usual_step: survey.trail.rhythm.map(rhythm => Int(rhythm.usual_step)),
    prints: survey.trail.prints.map(print => print.place),
    spots: survey.spots,
    unnamed_prints: survey.trail.prints.count(print => print.name is none),
    last_seen: survey.reports.map(report => report.sighting.seen_on).max(),
  }
}
