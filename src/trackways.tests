import test_tabs { css, open_tab }
import server/scenarios { anonymous }
import ./account { joined, signed_in }
import ./main { play }

with scenarios

pub fn details(name: Str) -> Details { Details { name, animal: "Theropod", print_length: 25 } }

test "a ranger sees each trackway as the scientist adds it, and a visitor sees none"
    with test_tabs {
  play(() => {
    (scientist, tab) = (signed_in("admin"), joined("ann").open_tab("/"))
    expect tab.is_visible("No trackways yet")
    for name in ["Long Wash", "Dune Edge"] {
      _ = scientist.send(Server.trackways.add(details(name)))
    }

    tab.reload()
    expect tab.texts(css("li h2")) == ["Long Wash", "Dune Edge"]

    expect anonymous().send(Server.trackways.list()) fails e and e.kind is :signed_out
    expect not open_tab("/", browser: "visitor").screen().contains("Long Wash")
  })
}

test "a ranger can't add a trackway" {
  play(() => {
    expect joined("ann").send(Server.trackways.add(details("Mine"))) fails e
      and e.message == "Only the scientist can add a trackway."
  })
}

test "no two trackways share a name, however it's typed" {
  play(() => {
    scientist = signed_in("admin")
    _ = scientist.send(Server.trackways.add(details("Long Wash")))
    expect scientist.send(Server.trackways.add(details(" long WASH"))) fails e
      and e.message == "Another trackway has that name."
  })
}
