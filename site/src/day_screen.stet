// Where a ranger enters a whole day's prints, typed from a notebook or pasted from a spreadsheet.
import browser
import calls
import drafts
import editing { Draft }
import router
import unicode
import widgets/dialog
import widgets/toasts
import ../../share/notebook { Line, Mark, WrongLine, max_lines }
import ../../src/records { Day }
import ../../src/reports
import ../../src/surveys { Survey }
import ./footprint { Footprint }
import ./labels
import ./layout { Field, Shell }
import ./own_reports
import ./suggested_day { suggested_day }
import ./text_lines
import ./wording

// The date is kept with the lines, so that they never come back without it.
data Entered { seen_on: Day, text: Text }

view DayScreen(id: Text) at "/trackways/{id}/day" in Shell {
  live survey = await Server.surveys.of(id)
  live suggested = suggested_day()

  <title>"Report a day at {@survey.name}"</title>
  <header><hgroup><h1>"Report a day"</h1><p>{@survey.name}</p></hgroup></header>
  <DayForm key={@suggested.day} survey={@survey} suggested={@suggested}/>
}

view DayForm(survey: Survey, suggested: suggested_day) {
  var draft = Draft<Entered>.blank().preset((edit new) => {
    if suggested.day is some(day) { new.seen_on.set(day) }
  })

  live id = survey.trackway_id
  live reported = own_marks(survey, @draft.seen_on.value())
  live entries = notebook.read(@draft.text.text(), @reported)

  // A draft has no event for its own "Discard", so this watches the text.
  task watch_lines {
    run while @draft.text.text().is_empty()

    suggested.lines_are_gone()
  }

  fn save(entered: Entered) {
    if @entries is some(found) and not found.wrong.is_empty() {
      fail calls.invalid("Nothing was saved. Correct the wrong lines first.", field: "text")
    }

    count = await Server.reports.add_day(@id, entered.seen_on, entered.text)
    toasts.show("Saved {count.with_noun("report", "reports")}.", kind: :success)
  }

  fn may_discard() -> Bool {
    unicode.trim(@draft.text.text()).is_empty()
      or await dialog.confirm(
        "Discard these lines?",
        accept: "Discard them",
        decline: "Keep them",
        is_destructive: true,
      )
  }

  <form
    class="day"
    edits={edit @draft}
    key={@id}
    on.submit={
      await save(form)
      form.reset()
      router.push("/trackways/{@id}")
    }
  >
    <drafts.Autosave name="day"/>
    <Field label="Day seen" type="date" value={edit @draft.seen_on} required/>
    <div>
      <label>
        "Lines"
        <textarea
          id="lines"
          value={edit @draft.text}
          on.input={suggested.lines_were_typed(value)}
          aria-describedby="lines-hint"
          placeholder="4.20 L heel only"
          spellcheck="false"
        ></textarea>
      </label>
      <small id="lines-hint" class="muted">
        "Type or paste a line for each print: its distance in meters, L or R, and a note if you like."
      </small>
    </div>
    if @entries is some(found) {
      if not found.wrong.is_empty() { <WrongLines lines={found.wrong}/> }
      <ul class="list lines" aria-label="Lines to save">
        for line in found.lines { <LineRow survey={survey} line={line}/> }
      </ul>
    } else {
      <p class="alert danger">"That's more than {max_lines} lines. Save them in parts."</p>
    }
    <footer>
      <button
        type="button"
        on.click={
          if await may_discard() {
            form.reset()
            router.push("/trackways/{@id}")
          }
        }
      >
        "Cancel"
      </button>
      <button class="primary">"Save reports"</button>
    </footer>
  </form>
}

// What this person has already reported for a day.
fn own_marks(survey: Survey, day: Day?) -> Set<Mark> {
  own = own_reports.on_day(survey, day)
  Set.of(own.map(it => Mark { distance: it.sighting.distance, foot: it.sighting.foot }))
}

view WrongLines(lines: List<WrongLine>) {
  <div class="alert danger">
    <ul class="wrong-lines" aria-label="Wrong lines">
      for line in lines {
        <li>
          <button type="button" class="link" on.click={go_to(line)}>{line.message()}</button>
        </li>
      }
    </ul>
  </div>
}

fn go_to(line: WrongLine) {
  field = document.get_element_by_id("lines")?.as<HTMLTextAreaElement>()
    else panic("the form has that field")
  text_lines.select(field, line.number)
}

view LineRow(survey: Survey, line: Line) {
  live label = labels.of(survey, line.mark.foot, line.mark.distance.units)

  <li>
    <Footprint foot={line.mark.foot} look={:unnamed}/>
    <div>
      <b>{wording.title_for(line.mark.foot, line.mark.distance.units)}</b>
      <small>"Line {line.number}"</small>
      if not line.note.is_empty() { <q>{line.note}</q> }
    </div>
    <span class="badge {@label.tone}">{@label.words}</span>
  </li>
}
