import test_tabs { css, open_tab }
import server/scenarios
import ./account { join_by_form, joined }
import ./main { play }

test "the first screen lists your own workshops, newest first" with scenarios, test_tabs {
  play(() => {
    _ = joined("bo").send(Server.workshops.open("Bo's Garage"))
    tab = open_tab("/")
    join_by_form(tab, "ann")
    expect tab.count(css(".tile")) == 0
    for name in ["The Shed", "Friday Forge"] {
      tab.visit("/")
      tab.type("Workshop name", name)
      tab.click("Open workshop")
    }

    tab.visit("/")
    expect tab.texts(css(".tile h3")) == ["Friday Forge", "The Shed"]
  })
}

test "a workshop needs a name" with scenarios, test_tabs {
  play(() => {
    tab = joined("ann").open_tab("/")
    tab.type("Workshop name", " ")
    tab.click("Open workshop")
    expect tab.is_visible("Enter a name of up to 40 characters.")
  })
}
