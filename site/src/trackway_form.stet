// The scientist's dialogs for adding a trackway and editing one.
import calls
import editing { Draft }
import router
import widgets/dialog { Dialog }
import ../../src/trackways { Details }
import ./layout { Field }

pub view NewTrackwayDialog(on.close) {
  var draft = Draft<Details>.blank()

  <Dialog aria-label="New trackway" on.close={on.close()}>
    <form
      edits={edit @draft}
      key={"new"}
      on.submit={
        id = await Server.trackways.add(form)
        router.push("/trackways/{id}")
      }
    >
      <h2>"New trackway"</h2>
      <TrackwayFields draft={edit @draft}/>
      <footer>
        <button type="button" on.click={on.close()}>"Cancel"</button>
        <button class="primary">"Add trackway"</button>
      </footer>
    </form>
  </Dialog>
}

pub view EditTrackwayDialog(id: Text, details: Details, on.close) {
  live decision = calls.deciding_on(details)
  var draft = Draft.of(details)

  fn remove() {
    if await dialog.confirm("Remove {details.name}?", accept: "Remove", is_destructive: true) {
      await Server.trackways.remove(id, @decision.seen)
      router.push("/")
    }
  }

  <Dialog aria-label="Edit trackway" on.close={on.close()}>
    <form
      edits={edit @draft}
      key={id}
      on.submit={
        await Server.trackways.update(id, form)
        on.close()
      }
    >
      <h2>"Edit trackway"</h2>
      <TrackwayFields draft={edit @draft}/>
      <footer>
        <button type="button" class="ghost danger" on.click={await remove()}>
          "Remove trackway"
        </button>
        <button type="button" on.click={on.close()}>"Cancel"</button>
        <button class="primary">"Save"</button>
      </footer>
    </form>
  </Dialog>
}

view TrackwayFields(edit draft: Draft<Details>) {
  <Field label="Name" value={edit @draft.name} required autofocus/>
  <Field label="Animal" value={edit @draft.animal} placeholder="If it's known"/>
  <Field
    label="Print length (cm)"
    hint="Two reports that are closer than this are flagged, as they may be the same print."
    inputmode="numeric"
    value={edit @draft.print_length}
    required
  />
  <Field
    label="Longest step (cm)"
    hint="A longer distance is never taken for a step. If this is empty, it's eight print lengths."
    inputmode="numeric"
    value={edit @draft.longest_step}
    placeholder="Optional"
  />
  <div>
    <label>
      "Directions"
      <textarea
        value={edit @draft.directions}
        placeholder="How to get there, and where the line's zero is"
        data-never-store=""
      ></textarea>
    </label>
  </div>
}
