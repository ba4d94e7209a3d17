// What becomes of a day's lines until they're saved or discarded.
import test_tabs { BrowserTab }
import server/scenarios { wait }
import ./account { joined, sign_in_by_form }
import ./fieldwork { Park, open_park, steady_lines }
import ./main { play }
import ./trackways

with scenarios, test_tabs

const two_lines = "6.00 R\n6.80 L"

// It's March 1, and Ann has typed these into "Report a day".
fn typing(park: Park, lines: Str) -> BrowserTab {
  tab = park.open(park.ann)
  tab.click("Report a day")
  tab.type("Lines", lines)
  tab
}

// The date and the lines, after the one press that they may be waiting for.
fn form_in(tab: BrowserTab) -> (Text, Text) {
  if tab.is_visible("Continue here") { tab.click("Continue here") }
  (tab.value("Day seen"), tab.value("Lines"))
}

fn reopened(tab: BrowserTab) -> (Text, Text) {
  tab.click("Report a day")
  form_in(tab)
}

fn days_reported(park: Park) -> List<Text> {
  park.survey().reports.map(it => "{it.sighting.seen_on}")
}

test "lines come back the next day with the date that they had, and are saved for it" {
  set_time_limit(2m)
  play(() => {
    park = open_park()
    var tab = typing(park, two_lines)
    day = each("2027-03-01", "2027-02-20")
    if day != "2027-03-01" { tab.type("Day seen", day) }
    if each(false, true) {
      tab.set_network(:offline)
      tab.click("Save reports")
      wait(1m)
      tab.set_network(:ok)
    }

    if each(false, true) {
      tab.close()
      wait(24h)
      tab = park.open(park.ann)
      tab.click("Report a day")
    } else {
      wait(24h)
      tab.reload()
    }

    expect form_in(tab) == (day, two_lines)
    tab.click("Save reports")
    expect days_reported(park) == [day, day] and reopened(tab) == ("2027-03-02", "")
  })
}

test "lines outlast Back, a link and a closed tab" {
  set_time_limit(2m)
  play(() => {
    park = open_park()
    var tab = typing(park, steady_lines(60))
    if each(false, true) {
      tab.back()
      tab.close()
      tab = park.open(park.ann)
    } else {
      tab.click("Trackways")
      tab.click("Long Wash")
    }

    expect reopened(tab) == ("2027-03-01", steady_lines(60))
    tab.click("Save reports")
    expect days_reported(park) == List.filled(60, Text("2027-03-01"))
  })
}

fn change_to(tab: BrowserTab, name: Str) {
  tab.click("Sign out")
  sign_in_by_form(tab, name, "a-password")
}

test "lines wait for their own trackway and person" {
  play(() => {
    park = open_park()
    _ = (joined("bo"), park.scientist.send(Server.trackways.add(trackways.details("Dune Edge"))))
    tab = typing(park, two_lines)
    tab.click("Trackways")
    tab.click("Dune Edge")
    expect reopened(tab) == ("2027-03-01", "") and not tab.screen().contains("6.80")
    change_to(tab, "bo")
    tab.click("Long Wash")
    expect reopened(tab) == ("2027-03-01", "") and not tab.screen().contains("6.80")
    change_to(tab, "ann")
    tab.click("Long Wash")
    expect reopened(tab) == ("2027-03-01", two_lines)
  })
}

test "Cancel asks before it discards lines, unless they're blank" {
  play(() => {
    park = open_park()
    tab = typing(park, two_lines)
    tab.type("Day seen", "2027-02-20")
    tab.click("Cancel")
    tab.click("Keep them")
    if each(false, true) { tab.reload() }
    expect form_in(tab) == ("2027-02-20", two_lines)
    tab.click("Cancel")
    tab.click("Discard them")
    expect days_reported(park).is_empty() and reopened(tab) == ("2027-03-01", "")

    tab.type("Day seen", "2027-02-20")
    tab.type("Lines", each("", " \n\t\u{a0}"))
    tab.click("Cancel")
    expect reopened(tab) == ("2027-03-01", "")
  })
}
