import calls { ExportCall }
import tasks
import test_tabs { BrowserTab, css }
import server/scenarios { TestClient, anonymous, wait }
import ../share/features { Features }
import ../share/figures { Figures, sample }
import ../share/names { Name }
import ./answers { acceptance, accepted }
import ./cast { Cast, both_agreed, both_proposed }
import ./main { play }
import ./people { invited }
import ./proposals { loads, moves_to, proposal }

// Returns the new instrument's id.
pub fn entered(
  customer: TestClient,
  name: Name,
  figures: Figures = sample(),
  needs: Features = Features {},
) -> Text {
  customer.send(Server.instruments.add(Details { name, description: "", figures, needs }))
}

pub fn shown(person: TestClient, id: Str) -> lander.Instrument {
  person.send(Server.overview.get()).instrument(id) else panic("it isn't listed")
}

pub fn new_figures(person: TestClient, id: Str, figures: Figures) -> ExportCall<Details> {
  was = shown(person, id).details()
  Server.instruments.update(id, Edit.of(was, Details { ..was, figures }))
}

pub fn new_needs(person: TestClient, id: Str, needs: Features) -> ExportCall<Details> {
  was = shown(person, id).details()
  Server.instruments.update(id, Edit.of(was, Details { ..was, needs }))
}

pub fn new_list(person: TestClient, id: Str, apart_from: List<Text>) -> ExportCall<Details> {
  was = shown(person, id).details()
  Server.instruments.update(id, Edit.of(was, Details { ..was, apart_from }))
}

pub fn withdrawal(person: TestClient, id: Str) -> ExportCall<()> {
  Server.instruments.withdraw(Seen.of(shown(person, id)))
}

test "a change to any figure, even for the better, clears that deck's acceptances" with scenarios {
  play(() => {
    Cast { ann, camera, .. } = both_agreed()
    figures = each(
      sample(mass: 9),
      sample(heat: 1),
      sample(noise: 1),
      sample(heat_tolerance: 101),
      sample(noise_tolerance: 101),
    )
    _ = ann.send(new_figures(ann, camera, figures))
    expect accepted(ann) == "Drill" and loads(ann) == ["Camera Mirror", "Drill"]
  })
}

test "a new name or description clears nothing" with scenarios {
  play(() => {
    Cast { ann, camera, .. } = both_agreed()
    was = shown(ann, camera).details()
    renamed = Details { ..was, name: "CAMERA", description: "It looks up." }
    _ = ann.send(Server.instruments.update(camera, Edit.of(was, renamed)))
    expect accepted(ann) == "CAMERA Mirror Drill"
  })
}

test "figures that no longer fit are saved, and take just that instrument off" with scenarios {
  play(() => {
    Cast { ann, camera, .. } = both_agreed()
    figures = each(sample(mass: 20.1), sample(noise: 5.1), sample(heat_tolerance: 3.9))
    _ = ann.send(new_figures(ann, camera, figures))
    expect shown(ann, camera).figures == figures
    expect accepted(ann) == "Drill" and loads(ann) == ["Mirror", "Drill"]
  })
}

test "an acceptance that races a neighbor's new figures never stands" with scenarios {
  play(() => {
    Cast { ann, bo, camera, mirror, .. } = both_proposed()
    (editing, accepting) = (new_figures(ann, camera, sample(noise: 5)), acceptance(bo, mirror))
    simulate(only: [], () => {
      _ = tasks.map_index(2, i => if i == 0 {
        ann.post_call(editing)
      } else {
        bo.post_call(accepting)
      })

      expect shown(bo, camera).figures.noise == 5 and accepted(bo) == ""
    })
  })
}

test "a crash can't leave new figures beside old acceptances" with scenarios {
  play(() => {
    Cast { ann, camera, .. } = both_agreed()
    editing = new_figures(ann, camera, sample(noise: 5))
    _ = simulate(() => ann.post_call(editing))
    is_saved = shown(ann, camera).figures.noise == 5
    expect accepted(ann) == if is_saved { "Drill" } else { "Camera Mirror Drill" }
  })
}

test "its customer or an engineer withdraws an instrument, which reopens its deck" with scenarios {
  play(() => {
    Cast { eve, ann, camera, .. } = both_agreed()
    person = each(eve, ann)
    person.send(withdrawal(person, camera))
    expect accepted(ann) == "Drill" and loads(ann) == ["Mirror", "Drill"]
  })
}

test "figures are their customer's alone to enter and to change" with scenarios {
  play(() => {
    Cast { eve, bo, camera, .. } = both_proposed()
    expect entered(eve, "Probe") fails e and e.message == "Only a customer can enter an instrument."
    expect bo.send(withdrawal(bo, camera)) fails e and e.kind is :forbidden
    for person in [eve, bo] {
      expect person.send(new_figures(person, camera, sample(mass: 1))) fails e
        and e.message == "That isn't your instrument."
    }
  })
}

test "a name can't pass for another's, show as nothing, or reverse the words after it"
    with scenarios {
  play(() => {
    (ann, bo) = (invited("ann"), invited("bo"))
    _ = entered(ann, "Dust counter")
    name: Name = each("Dust  counter", "Dust counter\u{200b}", "\u{200b}", "\u{202e}Drill")
    expect entered(bo, name) fails e and e.field == "name"
  })
}

test "a list is saved without repeats, and can't name its own instrument" with scenarios {
  play(() => {
    Cast { ann, camera, mirror, drill, .. } = both_proposed()
    saved = ann.send(new_list(ann, camera, [drill, "gone", mirror, drill]))
    expect saved.apart_from == [mirror, drill]
    expect ann.send(new_list(ann, camera, [drill, camera])) fails e
      and e.message == "An instrument can't be kept apart from itself."
  })
}

test "a form that's out of date can't undo a newer list" with scenarios {
  play(() => {
    Cast { ann, camera, drill, .. } = both_proposed()
    late = new_figures(ann, camera, sample(mass: 1))
    _ = ann.send(new_list(ann, camera, [drill]))
    expect ann.send(late) fails e and e.code == "changed_elsewhere"
  })
}

test "a list that races a proposal or a withdrawal is saved, and obeyed" with scenarios {
  play(() => {
    Cast { eve, ann, bo, top, camera, drill, .. } = both_proposed()
    listing = new_list(ann, camera, [drill])
    (rival, call) = each((eve, proposal(eve, moves_to(top, [drill]))), (bo, withdrawal(bo, drill)))
    simulate(only: [], () => {
      replies =
        tasks.map_index(2, i => if i == 0 { ann.post_call(listing) } else { rival.post_call(call) })

      expect replies[0].status() == 200
      match ann.send(Server.overview.get()).instrument(drill) {
        some(it) => expect shown(ann, camera).apart_from == [drill]
          and shown(ann, camera).deck_id != it.deck_id
        none => expect shown(ann, camera).apart_from.is_empty()
      }
    })
  })
}

// ## Through the page

pub fn fill_in_drill(tab: BrowserTab) {
  tab.type("Name", "Drill")
  tab.type("Mass", "12.5")
  tab.type("Heat it gives off", "30")
  tab.type("Heat it tolerates", "40")
  tab.type("Noise it gives off", "0")
  tab.type("Noise it tolerates", "60")
}

test "a customer enters an instrument, and the others see its figures" with scenarios, test_tabs {
  play(() => {
    tab = invited("ann").open_tab("/")
    tab.click("Add an instrument")
    fill_in_drill(tab)
    tab.click("Add instrument")
    listed = invited("bo").open_tab("/instruments").texts(css("tbody td"))
    expect listed == ["Drill", "ann", "12.5", "30.0", "40.0", "0.0", "60.0", "", "No deck yet"]
    expect anonymous().send(Server.overview.get()) fails e and e.kind is :signed_out
  })
}

test "a mistake in the form is explained, and nothing is saved" with scenarios, test_tabs {
  play(() => {
    ann = invited("ann")
    _ = entered(ann, "Camera")
    tab = ann.open_tab("/instruments/new")
    for (field, typed, message) in [
      ("Mass", "0", "Enter a mass above 0, up to 1,000,000."),
      ("Heat it gives off", "-1", "Enter a number from 0 to 1,000,000."),
      ("Name", " CAMERA ", "Another instrument has that name."),
      (
        "Noise it tolerates",
        "1.25",
        "Enter a plain number such as 1.5, with at most 1 decimal place.",
      ),
    ] {
      fill_in_drill(tab)
      tab.type(field, typed)
      tab.click("Add instrument")
      expect tab.texts(css(".field-error")) == [message] and tab.value(field) == typed
    }

    expect ann.send(Server.overview.get()).instruments.size == 1
  })
}

test "an instrument is entered once, whatever the network does" with scenarios, test_tabs {
  play(() => {
    ann = invited("ann")
    tab = ann.open_tab("/instruments/new")
    fill_in_drill(tab)
    tab.set_network(each(:lost_request(1), :lost_reply(1), :repeat(5s)))
    tab.click("Add instrument")
    wait(45s)
    expect ann.send(Server.overview.get()).instruments.size == 1
    expect tab.address() != "/instruments/new"
  })
}
