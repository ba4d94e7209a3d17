// A trackway's reports by whoever is signed in, even those that are set aside.
import ../../src/records { Day }
import ../../src/surveys { ListedReport, Survey }

pub fn of(survey: Survey) -> List<ListedReport> {
  (survey.reports + survey.set_aside).filter(it => it.is_own)
}

pub fn on_day(survey: Survey, day: Day?) -> List<ListedReport> {
  of(survey).filter(it => it.sighting.seen_on == day)
}
