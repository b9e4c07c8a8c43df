// Figures for a test, which names just those that matter to it.
pub fn sample(
  mass: Mass = 10,
  heat: Level = 0,
  heat_tolerance: Level = 100,
  noise: Level = 0,
  noise_tolerance: Level = 100,
) -> Figures {
  Figures { mass, heat, heat_tolerance, noise, noise_tolerance }
}

// Up to eleven of these tolerate each other.
pub fn modest(mass: Mass = 5) -> Figures { sample(mass, 1, 10, 1, 10) }
