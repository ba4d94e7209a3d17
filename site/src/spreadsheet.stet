// A trackway's reports as a spreadsheet. It has measurements alone, so predictions can't be taken
// for them later, and it doesn't say where the trackway is.
import csv
import ../../share/seasons
import ../../src/surveys { Survey }

const headings: List<Text> = [
  "Distance (m)", "Foot", "Seen", "Season", "Ranger", "Print", "Set aside because", "Note",
]

pub fn of(survey: Survey) -> Text {
  names = print_names(survey)
  var sheet =
    csv.Writer.for_people(',', [:general, :words, :general, :words, :words, :words, :words, :words])
  sheet.write_row(headings)
  for report in (survey.reports + survey.set_aside).sorted_by(it => it.sighting.distance.units) {
    sighting = report.sighting
    sheet.write_row([
      "{sighting.distance}",
      sighting.foot.name,
      "{sighting.seen_on}",
      seasons.of(sighting.seen_on).label(),
      report.ranger,
      names.get(report.id) else "",
      if report.standing is :set_aside(reason) { reason } else { "" },
      sighting.note,
    ])
  }

  "\u{feff}{sheet.take_text()}"  // Excel needs this mark to read the text as UTF-8.
}

// The name of each report's print, by the report's id, for those that have one.
pub fn print_names(survey: Survey) -> Map<Text, Text> {
  var names = Map<Text, Text>()
  for print in survey.trail.prints {
    name = print.name else continue
    for id in print.report_ids { names[id] = name }
  }

  names
}
