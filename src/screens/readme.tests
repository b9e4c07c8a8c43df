// Follows the example in README.md press by press, in one browser.
import test_tabs { BrowserTab, css, open_tab }
import server/scenarios { checkpoint }
import /src/account { mailed_code, sign_in_by_form }
import /src/main { play }
import ./planner { ask_for, choose }

const fields = [
  "Name",
  "Mass",
  "Heat it gives off",
  "Heat it tolerates",
  "Noise it gives off",
  "Noise it tolerates",
]

fn switch_to(tab: BrowserTab, name: Str) {
  tab.click("Sign out")
  sign_in_by_form(tab, name, "a-password")
}

test "the README's example goes from an empty lander to an agreed deck" with scenarios, test_tabs {
  set_time_limit(5m)
  play(() => {
    (tab, since) = (open_tab("/"), checkpoint())
    sign_in_by_form(tab, "admin", "a-password")
    for target in ["Planner", "Add a deck"] { tab.click(target) }
    tab.type("Name", "Top")
    tab.type("Mass limit", "40")
    for target in ["Add deck", "People"] { tab.click(target) }
    for name in ["Ann", "Bo"] {
      tab.type("Their name, or their team's", name)
      tab.type("Their email", "{name.lower_ascii()}@example.com")
      tab.click("Invite")
    }

    entries: List<(Text, List<Text>)> = [
      ("ann", ["Camera 5 1.5 10 2 8"]),
      ("bo", ["Mirror 12.5 0 6 3 20", "Drill 18 4 50 6 30"]),
    ]
    for (name, rows) in entries {
      tab.visit("/reset#{mailed_code(name, since)}")
      tab.type("Password", "a-password")
      for target in ["Set password", "Sign in with it"] { tab.click(target) }
      sign_in_by_form(tab, name, "a-password")
      for row in rows {
        for target in ["Lander", "Add an instrument"] { tab.click(target) }
        for i, typed in row.words().list() { tab.type(fields[i], typed) }
        tab.click("Add instrument")
      }
    }

    expect tab.is_visible("Could share with 2 of 2")

    switch_to(tab, "admin")
    tab.click("Planner")
    ask_for(tab, :gaps)
    expect tab.is_visible("The best such plan leaves 1 instrument with no deck.")
    expect tab.texts(css(".decks .named a")) == ["Camera", "Mirror"]
    choose(tab, "Drill", "Top Doesn't fit")
    expect tab.texts(css(".reasons li")) == ["Camera would get 9 NU of noise, and tolerates 8."]
    choose(tab, "Drill", "Take it off its deck")
    for target in ["Propose", "Send to customers"] { tab.click(target) }

    for (name, instrument) in [("ann", "Camera"), ("bo", "Mirror")] {
      switch_to(tab, name)
      for target in ["Review for {instrument}", "Accept for {instrument}"] { tab.click(target) }
    }

    expect tab.is_visible("Agreed") and tab.is_visible("17.5 of 40 MU")
    expect tab.texts(css(".heat .reading")) == ["0 of 10 HU", "1.5 of 6 HU"]
    expect tab.texts(css(".noise .reading")) == ["3 of 8 NU", "2 of 20 NU"]
  })
}
