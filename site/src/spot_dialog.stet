// One predicted print, which the scientist checks here.
import calls
import icons { Icon }
import locale
import widgets/dialog { Dialog }
import ../../share/measures { Note }
import ../../share/predictions { ListedCheck, Spot, Verdict, spot_at }
import ../../src/checks
import ../../src/surveys { Survey }
import ./footprint { Footprint }
import ./layout { DialogHeader, Field }
import ./wording

// `on.found` asks for an empty report form. Filling it in would let a prediction pass for a
// measurement.
pub view SpotDialog(survey: Survey, opened: Spot, on.found, on.close) {
  // This follows the prediction by the place that was opened, as a check does.
  live current = spot_at(survey.spots, opened.foot, opened.at, survey.print_length)

  <Dialog aria-label="Predicted print" class="stack print-dialog" on.close={on.close()}>
    if @current is some(spot) {
      <DialogHeader
        title="Predicted print"
        subtitle={wording.title_for(spot.foot, spot.at)}
        on.close={on.close()}
      >
        <Footprint foot={spot.foot} look={:predicted}/>
      </DialogHeader>
      <CheckRow survey={survey} check={spot.checked}/>
      if not spot.earlier.is_empty() { <p class="muted">"Earlier checks that overlap it"</p> }
      for check in spot.earlier { <CheckRow survey={survey} check={check}/> }
      if survey.may_decide {
        <CheckForm trackway_id={survey.trackway_id} spot={spot} on.save={on.close()}/>
      }
      <div class="row found">
        <p>"If it's there, measure it and report it like any other print."</p>
        <button class="end" on.click={on.found()}><Icon name={icons.ruler}/>"I found it"</button>
      </div>
    } else {
      <p>"The reports have changed, and no print is predicted there now."</p>
      <button on.click={on.close()}>"Close"</button>
    }
  </Dialog>
}

view CheckRow(survey: Survey, check: ListedCheck?) {
  <div class="row">
    <VerdictBadge check={check}/>
    if check is some(made) {
      <CheckNote check={made}/>
      if survey.may_decide {
        <ClearButton trackway_id={survey.trackway_id} check={made}/>
      }
    }
  </div>
}

view CheckForm(trackway_id: Text, spot: Spot, on.save) {
  live decision = calls.deciding_on(spot)

  // Only the dialog can say that the prediction has gone, since it knows the place that was opened.
  fn save(verdict: Verdict, note: Note) {
    await Server.checks.record(trackway_id, @decision.seen, verdict, note) catch error {
      if error.code != "changed_elsewhere" { fail error }
      fail calls.invalid(
        "Nothing was saved, because the prediction has changed since you opened it. Please check it and try again."
      )
    }

    on.save()
  }

  <form on.submit={await save(form)}>
    <fieldset class="choices">
      <legend>"Your check"</legend>
      for verdict in Verdict.all {
        <label>
          <input type="radio" name="verdict" value={verdict} required/> {offer(verdict)}
        </label>
      }
    </fieldset>
    <Field label="Note for the rangers" name="note" placeholder="Optional" autocomplete="off"/>
    <button class="primary">"Save check"</button>
  </form>
}

table offer(verdict: Verdict) -> Str {
  :look_here     => "Ask rangers to look"
  :nothing_there => "There's nothing there"
}

pub view VerdictBadge(check: ListedCheck?) {
  match check?.verdict {
    none => <span class="badge warning">"Not checked"</span>
    some(:look_here) => <span class="badge primary">"Look here"</span>
    some(:nothing_there) => <span class="badge">"Nothing there"</span>
  }
}

pub view CheckNote(check: ListedCheck) {
  <small class="muted">
    {locale.moment_date(check.made_at)}
    if not check.note.is_blank() { ": {check.note}" }
  </small>
}

pub view ClearButton(trackway_id: Text, check: ListedCheck) {
  live decision = calls.deciding_on(check)

  <button
    class="small ghost"
    aria-label="Clear the check of the {wording.foot_at(check.foot, check.at)}"
    on.click={await Server.checks.clear(trackway_id, @decision.seen)}
  >
    "Clear"
  </button>
}
