fn rolling_at(x: Length, speed: Speed, stance: Stance) -> Skater {
  Skater {
    motion: Roll { x, speed },
    stance,
    depth: if stance is :crouched { stroke_ticks } else { 0 },
  }
}

// Returns the energy after a stroke's time, which is spent half before `x` and half after it.
fn energy_after_stroke(x: Length, from: Stance, to: Stance) -> Int {
  place = Plaza.new()
  var skater = rolling_at(x - 60 * centimeter, 5 * meter, from)
  skater.take_stance(to)
  for _ in 0..stroke_ticks { skater.step(place) }
  skater.energy(place)
}

test "standing up in a hollow gains speed, and crouching there loses it" {
  hollow = Plaza.new().humps[each(1..14)].from
  still = energy_after_stroke(hollow, :standing, :standing)
  expect energy_after_stroke(hollow, :crouched, :standing) > still * 108 / 100
  expect energy_after_stroke(hollow, :standing, :crouched) < still * 92 / 100
}

test "crouching over a crest gains speed, and standing up there loses it" {
  crest = Plaza.new().humps[each(0..14)].crest
  still = energy_after_stroke(crest, :standing, :standing)
  expect energy_after_stroke(crest, :standing, :crouched) > still * 104 / 100
  expect energy_after_stroke(crest, :crouched, :standing) < still * 96 / 100
}

test "pumping on level ground does nothing" {
  level = plaza.finish + 10 * meter
  expect energy_after_stroke(level, :crouched, :standing)
    == energy_after_stroke(level, :standing, :standing)
}

test "rising by a hundredth of the hollow's radius adds a hundredth to the speed, either way" {
  expect pumped(5 * meter, one / 2, 2 * centimeter) == 505 * centimeter
  expect pumped(-5 * meter, one / 2, 2 * centimeter) == -505 * centimeter
}

test "the ramp gives the speed of a fall from its height, less a little friction" {
  place = Plaza.new()
  var skater = Skater.new()
  while skater.x() < 0 { skater.step(place) }

  // A fall of 1.352 m gives 5.15 m/s.
  expect 490 * centimeter < skater.motion.speed < 515 * centimeter
}

test "a board that can't clear a hump rolls back" {
  place = Plaza.new()
  var skater = rolling_at(0, 2 * meter, :standing)
  for _ in 0..300 {
    skater.step(place)
    expect skater.x() < place.humps[0].crest
  }

  expect skater.motion.speed < 0
}
