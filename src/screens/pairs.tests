import test_tabs { css }
import server/scenarios
import /src/main { play }
import ./mission { planned }

test "the grid marks each pair, from either side, with what keeps it apart"
    with scenarios, test_tabs {
  play(() => {
    tab = planned().andes.open_tab("/pairs")
    possible = List.filled_by(9, row => tab.count(css("tbody tr:nth-child({row + 1}) .possible")))
    expect possible == [3, 8, 4, 5, 5, 5, 5, 8, 3]

    expect tab.texts(css("thead th"))[..3] == ["Instrument", "1 Regolith drill", "2 Dust counter"]
    expect tab.texts(css("thead th:last-child")) == ["9 Ice oven"]

    drill_and_oven = "tbody tr:first-child td:last-child"
    expect tab.name_of(css("{drill_and_oven} .square"))
      == "Regolith drill and Ice oven: Together they're 41 MU, and no deck takes over 40."
    expect ["mass", "heat", "noise"].map(kind => tab.count(css("tbody tr:first-child .{kind}")))
      == [1, 4, 3]
  })
}
