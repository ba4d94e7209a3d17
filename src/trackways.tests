import test_tabs { css, open_tab }
import server/scenarios { anonymous }
import ./account { joined, signed_in }
import ./fieldwork { open_park }
import ./main { play }
import ./overview
import ./people { invited }
import ./surveys { figures }

with scenarios

pub fn details(name: Str) -> Details { Details { name, animal: "Theropod", print_length: 25 } }

test "a ranger sees each trackway as the scientist adds it, and a visitor sees none"
    with test_tabs {
  play(() => {
    (scientist, tab) = (signed_in("admin"), joined("ann").open_tab("/"))
    expect tab.is_visible("No trackways yet")
    for name in ["Long Wash", "Dune Edge"] {
      _ = scientist.send(Server.trackways.add(details(name)))
    }

    tab.reload()
    expect tab.texts(css("li h2")) == ["Long Wash", "Dune Edge"]

    expect anonymous().send(Server.overview.list()) fails e and e.kind is :signed_out
    welcome = open_tab("/", browser: "visitor").screen()
    expect welcome.contains("Ask its scientist to invite you") and not welcome.contains("Long Wash")
  })
}

test "the scientist adds a trackway, edits it and removes it" with test_tabs {
  play(() => {
    tab = signed_in("admin").open_tab("/")
    tab.click("New trackway")
    tab.type("Name", "Long Wash")
    tab.type("Directions", "Zero is the brass pin.")
    tab.type("Print length (cm)", "0")
    tab.click("Add trackway")
    expect tab.is_visible("Enter a whole number from 1 to 200.")
    tab.type("Print length (cm)", "30")
    tab.click("Add trackway")
    expect tab.texts(css("h1")) == ["Long Wash"] and tab.is_visible("Zero is the brass pin.")

    tab.click("Edit")
    expect tab.value("Print length (cm)") == "30"
    tab.type("Name", "Dry Wash")
    tab.click("Save")
    expect tab.texts(css("h1")) == ["Dry Wash"]

    tab.click("Edit")
    tab.click("Remove trackway")
    tab.click("Remove")
    expect tab.address() == "/" and tab.is_visible("No trackways yet")
  })
}

test "the longest step is eight print lengths until the scientist sets it, and everyone sees it"
    with test_tabs {
  play(() => {
    park = open_park()
    (office, field) = (park.open(park.scientist), park.open(park.ann))
    expect figures(field).last() == "2.00 m"
    steps = [
      ("Print length (cm)", "200", "16.00 m"),
      ("Longest step (cm)", "2000", "20.00 m"),
      ("Longest step (cm)", "200", "2.00 m"),
      ("Print length (cm)", "26", "2.00 m"),
      ("Longest step (cm)", "", "2.08 m"),
    ]

    for (label, typed, in_force) in steps {
      office.click("Edit")
      office.type(label, typed)
      office.click("Save")
      field.reload()
      expect figures(field).last() == in_force
    }
  })
}

test "a save that leaves the longest step out of its range is refused" with test_tabs {
  play(() => {
    scientist = signed_in("admin")
    wash = Details { ..details("Long Wash"), longest_step: 100 }
    id = scientist.send(Server.trackways.add(wash))
    (label, typed, reason) = each(
      ("Longest step (cm)", "24", "The longest step can't be shorter than a print."),
      ("Longest step (cm)", "2001", "Enter a whole number from the print length to 2,000."),
      ("Print length (cm)", "101", "The longest step can't be shorter than a print."),
    )

    tab = scientist.open_tab("/trackways/{id}")
    tab.click("Edit")
    tab.type(label, typed)
    tab.click("Save")
    expect tab.is_visible(reason) and scientist.send(Server.trackways.details_of(id)) == wash
    expect tab.attribute("Longest step (cm)", "aria-invalid") == "true"
    tab.type(label, "50")
    tab.click("Save")
    expect tab.count(css("dialog")) == 0

    edge = Details { ..details("Dune Edge"), longest_step: 24 }
    expect scientist.send(Server.trackways.add(edge)) fails e and e.kind is :invalid
  })
}

test "a ranger isn't offered changes to a trackway, and the server refuses them" with test_tabs {
  play(() => {
    (ann, wash) = (joined("ann"), details("Long Wash"))
    id = signed_in("admin").send(Server.trackways.add(wash))
    tab = ann.open_tab("/")
    expect not tab.is_visible("New trackway")
    tab.click("Long Wash")
    expect not tab.is_visible("Edit")

    expect ann.send(Server.trackways.add(details("Mine"))) fails e
      and e.message == "Only the scientist can add a trackway."
    expect ann.send(Server.trackways.update(id, Edit.of(wash, details("Mine")))) fails e
      and e.message == "Only the scientist can edit a trackway."
    expect ann.send(Server.trackways.update(id, Edit.of(wash, Details {
      ..wash,
      longest_step: 100,
    }))) fails e and e.message == "Only the scientist can edit a trackway."

    expect ann.send(Server.trackways.remove(id, Seen.of(wash))) fails e
      and e.message == "Only the scientist can remove a trackway."
  })
}

test "an edit from a screen that's out of date doesn't undo another" {
  play(() => {
    (scientist, wash) = (signed_in("admin"), details("Long Wash"))
    id = scientist.send(Server.trackways.add(wash))
    _ = scientist.send(Server.trackways.update(id, Edit.of(wash, details("Dry Wash"))))
    expect scientist.send(Server.trackways.update(id, Edit.of(wash, details("Wet Wash")))) fails _
    expect scientist.send(Server.trackways.details_of(id)).name == "Dry Wash"
  })
}

test "a trackway isn't removed if another scientist has just edited it" with test_tabs {
  play(() => {
    (scientist, sam) = (signed_in("admin"), invited("sam", :scientist).0)
    id = scientist.send(Server.trackways.add(details("Test")))
    tab = scientist.open_tab("/trackways/{id}")
    tab.click("Edit")
    tab.click("Remove trackway")
    edge = Details { ..details("Dune Edge"), directions: "Behind the windmill" }
    _ = sam.send(Server.trackways.update(id, Edit.of(details("Test"), edge)))
    tab.click("Remove")
    expect sam.send(Server.trackways.details_of(id)) == edge
  })
}

test "no two trackways share a name, however it's typed" {
  play(() => {
    scientist = signed_in("admin")
    _ = scientist.send(Server.trackways.add(details("Long Wash")))
    expect scientist.send(Server.trackways.add(details(" long WASH"))) fails e
      and e.message == "Another trackway has that name."
  })
}

test "a trackway's name is taken however it's spaced" {
  play(() => {
    scientist = signed_in("admin")
    _ = scientist.send(Server.trackways.add(details("Long Wash")))
    id = scientist.send(Server.trackways.add(details("Dune Edge")))
    twins: List<Text> = [
      "Long  Wash",
      "long\u{a0}wash",
      "long\twash",
      "Long Wash\u{200b}",
      "Long Wa\u{ad}sh",
    ]
    for twin in twins {
      expect scientist.send(Server.trackways.add(details(twin))) fails e
        and e.message == "Another trackway has that name."
      renaming = Server.trackways.update(id, Edit.of(details("Dune Edge"), details(twin)))
      expect scientist.send(renaming) fails e and e.message == "Another trackway has that name."
    }

    _ = scientist.send(Server.trackways.add(details("LongWash")))
  })
}
