// What becomes of a day's lines until they're saved or discarded. Each scene begins on March 1.
import calls { Seen }
import test_tabs { BrowserTab, css }
import time
import server/scenarios { wait }
import ./account { joined, sign_in_by_form }
import ./fieldwork { Park, open_park, steady_lines }
import ./main { play }
import ./trackways

with scenarios, test_tabs

const two_lines = "6.00 R\n6.80 L"

// The date and the lines, after the one press that they may be waiting for.
fn form_in(tab: BrowserTab) -> (Text, Text) {
  if tab.is_visible("Continue here") { tab.click("Continue here") }
  (tab.value("Day seen"), tab.value("Lines"))
}

fn reopened(tab: BrowserTab) -> (Text, Text) {
  tab.click("Report a day")
  form_in(tab)
}

fn days_reported(park: Park) -> List<Text> {
  park.survey().reports.map(it => "{it.sighting.seen_on}")
}

test "lines come back the next day with the date that they had, and are saved for it" {
  set_time_limit(2m)
  play(() => {
    park = open_park()
    var tab = park.enter_day(park.ann, two_lines)
    day = each("2027-03-01", "2027-02-20")
    if day != "2027-03-01" { tab.type("Day seen", day) }
    if each(false, true) {
      tab.set_network(:offline)
      tab.click("Save reports")
      wait(1m)
      tab.set_network(:ok)
    }

    if each(false, true) {
      tab.close()
      wait(24h)
      tab = park.open(park.ann)
      tab.click("Report a day")
    } else {
      wait(24h)
      tab.reload()
    }

    expect form_in(tab) == (day, two_lines)
    tab.click("Save reports")
    expect days_reported(park) == [day, day] and reopened(tab) == ("2027-03-02", "")
  })
}

test "lines outlast Back, a link and a closed tab" {
  set_time_limit(2m)
  play(() => {
    park = open_park()
    var tab = park.enter_day(park.ann, steady_lines(60))
    if each(false, true) {
      tab.back()
      tab.close()
      tab = park.open(park.ann)
    } else {
      tab.click("Trackways")
      tab.click("Long Wash")
    }

    expect reopened(tab) == ("2027-03-01", steady_lines(60))
    tab.click("Save reports")
    expect days_reported(park) == List.filled(60, Text("2027-03-01"))
  })
}

fn change_to(tab: BrowserTab, name: Str) {
  tab.click("Sign out")
  sign_in_by_form(tab, name, "a-password")
}

test "lines wait for their own trackway and person" {
  play(() => {
    park = open_park()
    _ = (joined("bo"), park.scientist.send(Server.trackways.add(trackways.details("Dune Edge"))))
    tab = park.enter_day(park.ann, two_lines)
    tab.click("Trackways")
    tab.click("Dune Edge")
    expect reopened(tab) == ("2027-03-01", "") and not tab.screen().contains("6.80")
    change_to(tab, "bo")
    tab.click("Long Wash")
    expect reopened(tab) == ("2027-03-01", "") and not tab.screen().contains("6.80")
    change_to(tab, "ann")
    tab.click("Long Wash")
    expect reopened(tab) == ("2027-03-01", two_lines)
  })
}

test "Cancel asks before it discards lines, unless they're blank" {
  play(() => {
    park = open_park()
    tab = park.enter_day(park.ann, two_lines)
    tab.type("Day seen", "2027-02-20")
    tab.click("Cancel")
    tab.click("Keep them")
    if each(false, true) { tab.reload() }
    expect form_in(tab) == ("2027-02-20", two_lines)
    tab.click("Cancel")
    tab.click("Discard them")
    expect days_reported(park).is_empty() and reopened(tab) == ("2027-03-01", "")

    tab.type("Day seen", "2027-02-20")
    tab.type("Lines", each("", " \n\t\u{a0}"))
    tab.click("Cancel")
    expect reopened(tab) == ("2027-03-01", "")
  })
}

test "a form that was left open overnight gets today's date at a discard, and not at a deletion" {
  play(() => {
    park = open_park()
    tab = park.enter_day(park.ann, two_lines)
    tab.reload()
    wait(24h)
    is_discarded = each(false, true)
    if is_discarded { tab.click("Discard") } else { tab.type("Lines", "") }
    day = if is_discarded { "2027-03-02" } else { "2027-03-01" }
    expect form_in(tab) == (day, "")
    tab.type("Lines", "1 L")
    tab.reload()
    expect form_in(tab) == (day, "1 L")
  })
}

test "lines that are waiting outlast a Cancel, and the saving of other lines" {
  play(() => {
    park = open_park()
    tab = park.enter_day(park.ann, two_lines)
    wait(24h)
    tab.reload()
    expect tab.is_visible("Continue here")
    tab.click("Cancel")
    tab.click("Report a day")
    expect tab.is_visible("Continue here") and tab.value("Lines") == ""
    tab.type("Lines", "1.20 R")
    tab.click("Save reports")
    tab.click("Report a day")
    tab.click("Continue here")
    expect form_in(tab) == ("2027-03-01", two_lines)
    tab.click("Save reports")
    expect days_reported(park) == ["2027-03-02", "2027-03-01", "2027-03-01"]
  })
}

test "a second tab takes over the first one's lines, with their date" {
  play(() => {
    park = open_park()
    first = park.enter_day(park.ann, two_lines)
    wait(24h)
    second = park.open(park.ann)
    expect reopened(second) == ("2027-03-01", two_lines)
    second.click("Save reports")
    expect days_reported(park) == ["2027-03-01", "2027-03-01"]
    expect form_in(first) == ("2027-03-02", "")
    first.type("Lines", "1 L")
    first.reload()
    expect form_in(first) == ("2027-03-02", "1 L")
  })
}

test "lines can still be read if their trackway has been removed" {
  play(() => {
    park = open_park()
    tab = park.enter_day(park.ann, two_lines)
    wash = Seen.of(trackways.details("Long Wash"))
    park.scientist.send(Server.trackways.remove(park.trackway_id, wash))
    tab.reload()
    expect tab.screen().contains("no such trackway") and tab.screen().contains("6.80 L")
  })
}

test "many waiting lines fit a phone, with the longest word in a note" {
  set_time_limit(2m)
  play(() => {
    (park, lines) = (open_park(), "90 L {"W".repeat(300)}\n{steady_lines(60)}")
    first = park.enter_day(park.ann, "")
    first.paste("Lines", lines)
    tab = park.open(park.ann)
    tab.resize(360, 740)
    tab.click("Report a day")
    expect not tab.overflows_horizontally(css("html, dl"))
    expect tab.bounding_box("Continue here").y < 600.0 and form_in(tab) == ("2027-03-01", lines)
  })
}

// ## The form against a plain map of unsaved lines

type Departure = reload | back | link | closed_tab | other_trackway | other_person

type Step =
  | add_line
  | delete_lines
  | type_date
  | pass_midnight
  | fail_to_save
  | save
  | cancel(is_sure: Bool)
  | leave(Departure)

type Steps = List<Step> where it.size <= 8

fn today() -> Text { "{time.date(Clock.now())}" }

// One device, with the form open.
data Device { tab: BrowserTab, person: Text = "ann", trackway: Text = "Long Wash" }

fn Device.open_form(self) {
  @tab.click("Trackways")
  @tab.click(@trackway)
  @tab.click("Report a day")
}

// Leaves the form, and comes to one again.
fn Device.leave(edit self, departure: Departure, park: Park) {
  match departure {
    :reload => @tab.reload()
    :back => {
      @tab.back()
      wait(5s)  // For 2 s after Back, Stet's page can drop what's typed into an emptied field.
      @tab.forward()
    }
    :link => @open_form()
    :closed_tab => {
      @tab.close()
      @tab = park.ann.open_tab("/")
      @open_form()
    }
    :other_trackway => {
      @trackway = if @trackway == "Long Wash" { "Dune Edge" } else { "Long Wash" }
      @open_form()
    }
    :other_person => {
      @person = if @person == "ann" { "admin" } else { "ann" }
      change_to(@tab, @person)
      @open_form()
    }
  }
}

// Plays the steps after Ann has typed two lines, and compares the form with the map after each.
fn compare(steps: [Step]) {
  wait(14h + 50m)  // until just before midnight, since a night with a page open is slow to play
  park = open_park()
  _ = park.scientist.send(Server.trackways.add(trackways.details("Dune Edge")))
  var device = Device { tab: park.enter_day(park.ann, two_lines) }

  // By person and trackway, the date and the lines as they were last typed.
  var unsaved = Map<(Text, Text), (Text, Text)>()
  unsaved[("ann", "Long Wash")] = ("2027-03-01", two_lines)
  for number, step in steps {
    tab = copy device.tab
    owner = (copy device.person, copy device.trackway)
    lines = tab.value("Lines")
    match step {
      :add_line => {
        tab.type("Lines", "{lines}\n{number} L")
        expect tab.value("Lines") == "{lines}\n{number} L"
      }
      :delete_lines => tab.type("Lines", "")
      :type_date => tab.type("Day seen", "2027-02-1{number}")
      :pass_midnight => if today() == "2027-03-01" { wait(10m) }
      :leave(departure) => device.leave(departure, park)
      :fail_to_save | :save | :cancel(false) if lines.is_empty() => continue
      :fail_to_save => {
        tab.set_network(:offline)
        tab.click("Save reports")
        wait(1m)
        tab.set_network(:ok)
      }
      :cancel(false) => {
        tab.click("Cancel")
        tab.click("Keep them")
      }
      :save | :cancel(true) => {
        tab.click(if step is :save { "Save reports" } else { "Cancel" })
        if step is not :save and not lines.is_empty() { tab.click("Discard them") }
        expect reopened(tab) == (today(), "")
        _ = unsaved.swap_remove(owner)
      }
    }

    shown = form_in(device.tab)
    if step is :add_line | :delete_lines | :type_date { unsaved[owner] = shown }
    if unsaved.get((device.person, device.trackway)) is some(kept) and not kept.1.is_empty() {
      expect shown == kept
    } else {
      expect shown.1 == ""
    }
  }
}

test "unsaved lines always come back, with their own date, trackway and person" (steps: Steps) {
  set_time_limit(5m)
  play(() => compare(steps + [:pass_midnight, :leave(:reload)]))
}

test "lines come back as they were after any change, and any way of leaving, around midnight" {
  set_time_limit(5m)
  change = each(Step.add_line, :delete_lines, :type_date, :fail_to_save, :save, :cancel(true))
  departure = Step.leave(each(Departure.all))
  (first, second) = each((change, Step.pass_midnight), (Step.pass_midnight, change))
  play(() => compare([first, second, :add_line, departure, departure]))
}
