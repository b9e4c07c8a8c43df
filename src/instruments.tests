import test_tabs { BrowserTab, css }
import server/scenarios { TestClient, anonymous, wait }
import ../share/figures { Figures, sample }
import ../share/lander { Name }
import ./account { joined }
import ./main { play }
import ./overview

// Returns the new instrument's id.
pub fn entered(customer: TestClient, name: Name, figures: Figures = sample()) -> Text {
  customer.send(Server.instruments.add(Details { name, description: "", figures }))
}

fn fill_in_drill(tab: BrowserTab) {
  tab.type("Name", "Drill")
  tab.type("Mass", "12.5")
  tab.type("Heat it gives off", "30")
  tab.type("Heat it tolerates", "40")
  tab.type("Noise it gives off", "0")
  tab.type("Noise it tolerates", "60")
}

test "a customer enters an instrument, and the others see its figures" with scenarios, test_tabs {
  play(() => {
    tab = joined("ann").open_tab("/")
    tab.click("Add an instrument")
    fill_in_drill(tab)
    tab.click("Add instrument")
    listed = joined("bo").open_tab("/").texts(css("tbody td"))
    expect listed == ["Drill", "ann", "12.5", "30.0", "40.0", "0.0", "60.0"]
    expect anonymous().send(Server.overview.get()) fails e and e.kind is :signed_out
  })
}

test "a mistake in the form is explained, and nothing is saved" with scenarios, test_tabs {
  play(() => {
    ann = joined("ann")
    _ = entered(ann, "Camera")
    tab = ann.open_tab("/instruments/new")
    for (field, typed, message) in [
      ("Mass", "0", "Enter a mass above 0, up to 1,000,000."),
      ("Heat it gives off", "-1", "Enter a number from 0 to 1,000,000."),
      ("Name", " CAMERA ", "Another instrument has that name."),
      (
        "Noise it tolerates",
        "1.25",
        "Enter a plain number such as 1.5, with at most 1 decimal place.",
      ),
    ] {
      fill_in_drill(tab)
      tab.type(field, typed)
      tab.click("Add instrument")
      expect tab.texts(css(".field-error")) == [message] and tab.value(field) == typed
    }

    expect ann.send(Server.overview.get()).instruments.size == 1
  })
}

test "an instrument is entered once, whatever the network does" with scenarios, test_tabs {
  play(() => {
    ann = joined("ann")
    tab = ann.open_tab("/instruments/new")
    fill_in_drill(tab)
    tab.set_network(each(:lost_request(1), :lost_reply(1), :repeat(5s)))
    tab.click("Add instrument")
    wait(45s)
    expect ann.send(Server.overview.get()).instruments.size == 1
    expect tab.address() != "/instruments/new"
  })
}
