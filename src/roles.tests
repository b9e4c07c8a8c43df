// Staff are kept apart from customers.
import tasks
import test_tabs { css }
import server/scenarios { TestClient, wait }
import ../share/figures { modest }
import ../share/lander { Details }
import ./account { signed_in }
import ./cast { Cast, top_proposed }
import ./instruments { entered, withdrawal }
import ./main { play }
import ./messages
import ./overview
import ./people { id_of, invited }

fn role_of(admin: TestClient, id: Str) -> Role? {
  admin.send(Server.people.list()).first_where(it => it.id == id)?.role
}

test "nobody who has an instrument is made staff, whether it's on a deck or not" with scenarios {
  play(() => {
    Cast { ann, cy, mirror, .. } = top_proposed()
    admin = signed_in("admin")
    for (person, id) in [(ann, id_of("Ann")), (cy, id_of("Cy"))] {
      for role in [Role.engineer, Role.admin] {
        expect admin.send(Server.people.set_role(id, role)) fails e and e.kind is :invalid
      }

      expect role_of(admin, id) == Role.customer
      expect person.send(Server.messages.thread(mirror)) fails e and e.kind is :forbidden
    }
  })
}

test "the admin is told why, and can give the role once the instrument is withdrawn"
    with scenarios, test_tabs {
  play(() => {
    Cast { cy, drill, .. } = top_proposed()
    (admin, cy_id) = (signed_in("admin"), id_of("Cy"))
    office = admin.open_tab("/people")
    office.click("Change cy@example.com")
    office.click("Make engineer")
    expect office.has_text(
      css("body"),
      "Cy has an instrument, so can't be made an engineer or an admin until it's withdrawn.",
    )

    cy.send(withdrawal(cy, drill))
    office.click("Change cy@example.com")
    office.click("Make engineer")
    expect role_of(admin, cy_id) == Role.engineer
    expect entered(cy, "Lamp") fails e and e.message == "Only a customer can enter an instrument."
  })
}

test "an instrument that's on its way when its customer is made an engineer is refused"
    with scenarios {
  play(() => {
    Cast { cy, drill, .. } = top_proposed()
    (admin, cy_id) = (signed_in("admin"), id_of("Cy"))
    cy.send(withdrawal(cy, drill))
    adding = Server.instruments.add(Details { name: "Lamp", description: "", figures: modest() })
    replies = tasks.map_index(2, i => if i == 0 {
      cy.with_slow_body(2s).post_call(adding)
    } else {
      wait(1s)
      admin.post_call(Server.people.set_role(cy_id, :engineer))
    })

    expect replies.map(it => it.status()) == [403, 200]
    expect not cy.send(Server.overview.get()).instruments.any(it => it.is_mine)
  })
}

test "if a promotion races a first instrument, just one of them is saved" with scenarios {
  play(() => {
    (admin, cy) = (signed_in("admin"), invited("Cy"))
    cy_id = id_of("Cy")
    adding = Server.instruments.add(Details { name: "Lamp", description: "", figures: modest() })
    simulate(only: [], () => {
      _ = tasks.map_index(2, i => if i == 0 {
        cy.post_call(adding)
      } else {
        admin.post_call(Server.people.set_role(cy_id, :engineer))
      })

      has_instrument = not cy.send(Server.overview.get()).instruments.is_empty()
      expect role_of(admin, cy_id) == if has_instrument { Role.customer } else { Role.engineer }
    })
  })
}
