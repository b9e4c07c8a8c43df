import ./figures { sample }

test "an instrument's own output doesn't count against it" {
  furnace = sample(heat: 90, heat_tolerance: 0, noise: 90, noise_tolerance: 0)
  expect can_share([furnace], 10) and can_share([furnace, sample()], 20)
}

test "neighbors that are each fine can be too much together" {
  (camera, radio, drill) =
    (sample(noise: 1, noise_tolerance: 10), sample(noise: 6), sample(noise: 5))
  expect can_share([camera, radio], 99) and can_share([camera, drill], 99)
  expect problems([radio, camera, drill], 99) == [:disturbed(1, :noise, 11)]
}

test "twins count as each other's neighbors" {
  twin = sample(heat: 6, heat_tolerance: 5)
  expect problems([twin, twin], 99) == [:disturbed(0, :heat, 6), :disturbed(1, :heat, 6)]
}

test "exactly at a limit is allowed, and a tenth over isn't" {
  group = [sample(mass: 0.1, heat: 0.1), sample(mass: 0.2, heat: 0.2)]
  expect can_share(group, 0.3)
  expect problems(group, 0.2) == [:too_heavy(0.3, 0.2)]
  expect can_share(group + [sample(heat_tolerance: 0.3)], 99)
  expect not can_share(group + [sample(heat_tolerance: 0.2)], 99)
}

expect can_share([], 0.1)
