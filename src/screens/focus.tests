// Whatever a press removes from the screen, someone who uses only the keyboard keeps their place.
import test_tabs { BrowserTab, css }
import server/scenarios { wait }
import /share/figures { modest }
import /src/cast { Cast, top_proposed }
import /src/instruments { new_figures }
import /src/main { play }

with scenarios, test_tabs

fn has_focus(tab: BrowserTab, part: Str) -> Bool { tab.count(css("{part}:focus-within")) == 1 }

test "on every screen that has a history, the focus stays in it from any page to any other" {
  play(() => {
    Cast { ann, top, camera, .. } = top_proposed()
    for _ in 0..8 {
      for figures in [modest(6), modest(5)] { _ = ann.send(new_figures(ann, camera, figures)) }
    }

    tab = ann.open_tab(each("/", "/decks/{top}", "/instruments/{camera}?tab=history"))
    is_slow = each(false, true)
    for button in ["Older", "Newest", "Older", "Older", "Newest"] {
      if is_slow { tab.set_network(:late_reply(2s), only: "history/recent") }
      tab.press_in(button, "enter")
      expect has_focus(tab, ":has(> .history)")
      wait(5s)
      expect has_focus(tab, ":has(> .history)")
    }
  })
}

test "the focus stays on an answer's card when its button goes" {
  play(() => {
    Cast { ann, top, .. } = top_proposed()
    tab = ann.open_tab("/decks/{top}")
    tab.press_in("Accept for Camera", "enter")
    expect has_focus(tab, ".answer")
    tab.press_in("Raise a concern for Camera", "enter")
    tab.type("What worries you?", "Dust.")
    tab.press_in("Send to the engineers", "enter")
    expect has_focus(tab, ".answer")
  })
}
