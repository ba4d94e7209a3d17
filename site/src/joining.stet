// Lets the scientist declare two prints to be the same one. The page only ever suggests it.
import calls
import widgets/dialog
import widgets/toasts
import ../../share/measures { in_meters }
import ../../share/places
import ../../src/prints { Pair }
import ../../src/surveys { Survey }
import ../../src/trail { Print }
import ./naming { next_name }
import ./wording

pub fn distance_between(one: Print, other: Print) -> Int {
  (Int(one.place.at) - other.place.at).abs()
}

pub fn overlap(survey: Survey, one: Print, other: Print) -> Bool {
  places.overlap(one.place.at, other.place.at, survey.print_length)
}

// The two prints of the same foot that are nearest to this one. A named one that overlaps it comes
// first.
pub fn candidates(survey: Survey, print: Print, among: [Print]) -> List<Print> {
  var others = among.filter(it => it.id != print.id and it.place.foot == print.place.foot)
  others.sort_by(
    it => (it.name is none or not overlap(survey, print, it), distance_between(print, it))
  )
  others.truncate(2)
  others
}

// The joined print keeps the name of `other`, or else of `print`, or else gets the next one.
pub view JoinButton(survey: Survey, print: Print, other: Print) {
  live decision = calls.deciding_on(Pair { one: print, other })
  live name = other.name else print.name else next_name(survey)
  live other_label = other.name else "the one at {in_meters(other.place.at)}"

  fn join() {
    kept_name = @name
    if not overlap(survey, print, other) {
      detail = "They're {in_meters(distance_between(print, other))} apart."
      if not await dialog.confirm(
        "Are these the same print?",
        detail: detail,
        accept: "Yes, join them",
      ) {
        return
      }
    }

    await Server.prints.join(survey.trackway_id, @decision.seen, kept_name)
    toasts.show("These are now one print, {kept_name}.", kind: :success)
  }

  <button
    aria-label="The {wording.foot_at(print.place.foot, print.place.at)} is the same as {@other_label}"
    on.click={await join()}
  >
    "Same as {@other_label}"
  </button>
}

// The part of a print's dialog that offers its nearest neighbors.
pub view JoinChoices(survey: Survey, print: Print) {
  live others = candidates(survey, print, survey.trail.prints)

  if not @others.is_empty() {
    <details open={@others.any(other => overlap(survey, print, other))}>
      <summary>"Is it the same as another print?"</summary>
      <ul class="list">
        for other in @others {
          <li>
            <div>
              {other.name else "Not named yet"}
              <small>
                "At {in_meters(other.place.at)}, which is {in_meters(distance_between(print, other))} away"
              </small>
            </div>
            // Joining the row above changes `print`, which makes this a new question.
            <JoinButton survey={survey} print={print} other={other} key={print.report_ids.size}/>
          </li>
        }
      </ul>
    </details>
  }
}
