// Deleting from a screen that's behind.
import test_tabs { BrowserTab }
import server/scenarios { wait }
import ./fieldwork { Park, open_park }
import ./main { play }
import ./overview

with scenarios, test_tabs

type Doomed = trackway | report | check

// Opens the scientist's page where there's just one press left, and returns that button too.
fn about_to_delete(doomed: Doomed, park: Park) -> (BrowserTab, Text) {
  if doomed is not :trackway { park.report(park.scientist, "L0.00 R0.80 R2.40") }
  if doomed is :check { park.check(0, :look_here) }
  (buttons, last): (List<Text>, Text) = match doomed {
    :trackway => (["Edit", "Remove trackway"], "Remove")
    :report => (["left print at 0.00 m", "Withdraw"], "Withdraw it")
    :check => (["Check the left print at 1.60 m"], "Clear the check of the left print at 1.60 m")
  }

  tab = park.open(park.scientist)
  for button in buttons { tab.click(button) }
  (tab, last)
}

fn write_on(doomed: Doomed, park: Park, note: Str) {
  match doomed {
    :trackway => park.edit_trackway(it => { it.directions = note })
    :report => park.correct(park.scientist, "L0.00", it => { it.note = note })
    :check => park.check(0, :look_here, note)
  }
}

fn is_there(doomed: Doomed, park: Park) -> Bool {
  match doomed {
    :trackway => park.scientist.send(Server.overview.list()).size == 1
    :report => park.survey().reports.size == 3
    :check => park.survey().spots[0].checked is not none
  }
}

test "a thing is deleted just if it hasn't changed since it was shown" {
  play(() => {
    (doomed, park) = (each(Doomed.all), open_park())
    (tab, button) = about_to_delete(doomed, park)
    has_changed = each(false, true)
    if has_changed { write_on(doomed, park, "By the yucca") }
    wait(each(0s, 20s))  // The page hears of the change only if it has the time.
    tab.click(button)
    expect is_there(doomed, park) == has_changed
  })
}
