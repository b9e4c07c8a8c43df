// A lander partway through its planning, for the tests of each screen.
import server/scenarios { TestClient }
import /share/features { Features, ground, ground_and_shade, sky, views }
import /share/figures { sample }
import /src/answers { acceptance }
import /src/decks { added_deck, change_features }
import /src/instruments { entered, new_list, new_needs }
import /src/overview
import /src/people { engineer, invited }
import /src/proposals { place }

// Imani is the engineer, and the rest are customers.
pub data Mission { imani: TestClient, kestrel: TestClient, tycho: TestClient, andes: TestClient }

// The id of the instrument or the deck that has this name.
pub fn Mission.id(self, name: Str) -> Text {
  lander = @imani.send(Server.overview.get())
  lander.instruments.first_where(it => it.name == name)?.id
    else lander.decks.first_where(it => it.name == name)?.id
    else panic("nothing has that name")
}

// The shadow deck is agreed, only Andes has accepted the top one, and the sunward one is empty.
pub fn planned() -> Mission {
  imani = engineer("Imani")
  (kestrel, tycho, andes) = (invited("Kestrel"), invited("Tycho"), invited("Andes"))

  // The figures are mass, heat, heat tolerance, noise and noise tolerance.
  drill = entered(kestrel, "Regolith drill", sample(18, 30, 60, 22, 80))
  counter = entered(tycho, "Dust counter", sample(4.5, 3, 45, 2, 40))
  beacon = entered(andes, "Radio beacon", sample(6, 12, 50, 16, 60))
  magnetometer = entered(tycho, "Magnetometer", sample(3, 1, 25, 0.5, 6))
  seismometer = entered(tycho, "Seismometer", sample(9, 4, 12, 1, 10))
  spectrometer = entered(kestrel, "Spectrometer", sample(7.5, 6, 20, 4, 15))
  _ = entered(andes, "Infrared camera", sample(5, 2, 8, 3, 30))
  _ = entered(andes, "Retroreflector", sample(2, 0, 100, 0, 100))
  _ = entered(kestrel, "Ice oven", sample(23, 42, 70, 8, 50))

  place(imani, added_deck(imani, "Top deck", 40), [drill, counter, beacon])
  _ = added_deck(imani, "Sunward deck", 30)
  place(imani, added_deck(imani, "Shadow deck", 25), [magnetometer, seismometer, spectrometer])
  for (customer, id) in [
    (andes, beacon),
    (tycho, magnetometer),
    (tycho, seismometer),
    (kestrel, spectrometer),
  ] {
    customer.send(acceptance(customer, id))
  }

  Mission { imani, kestrel, tycho, andes }
}

// The same with a dozen instruments, most of them light, and some with needs and lists.
pub fn crowded() -> Mission {
  crew = planned()
  Mission { imani, kestrel, tycho, andes } = crew
  _ = imani.send(change_features(imani, crew.id("Top deck"), views))
  _ = imani.send(change_features(imani, crew.id("Shadow deck"), ground_and_shade))
  _ = tycho.send(new_needs(tycho, crew.id("Seismometer"), ground))
  _ = kestrel.send(new_needs(kestrel, crew.id("Ice oven"), Features { ..sky, shade: true }))
  camera = crew.id("Infrared camera")
  _ = andes.send(new_needs(andes, camera, sky))
  _ = andes.send(new_list(andes, camera, [crew.id("Regolith drill"), crew.id("Dust counter")]))
  place(imani, crew.id("Top deck"), [
    crew.id("Retroreflector"),
    entered(tycho, "Linear energy transfer spectrometer no 2", sample(0.1)),
    entered(tycho, "Plaque", sample(0.1)),
    entered(andes, "Star tracker", sample(8), sky),
  ])

  crew
}
