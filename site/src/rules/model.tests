import ./examples { shakespeare }

test "the fit to Shakespeare agrees with a direct search of the paper's likelihood" {
  model = fit(shakespeare.rare)
  expect (model.shape - 1.0).is_near(-0.390233, 1e-5)
  expect model.scale.is_near(0.988302, 1e-5)
}

test "half as much text again turns up what Good and Toulmin's series says" {
  var series = 0.0
  for i, count in shakespeare.rare { series -= F64(count) * (-0.5).powi(i + 1) }
  expect (fit(shakespeare.rare).discoveries(0.5) * 14_376.0).is_near(series, 5.0)
}

test "counts that halve each time give back the model that they came from" {
  model = fit([512, 256, 128, 64, 32, 16, 8, 4, 2, 1])
  expect model.shape.is_near(2.0, 1e-4) and model.scale.is_near(0.5, 1e-4)
}

test "a shape of exactly 1 gives a logarithm" {
  model = Model { shape: 1.0, scale: 0.5 }
  expect model.discoveries(2.0).is_near(2.0 * (2.0).ln(), 1e-12)
  expect model.chance_left(2.0).is_near(0.5, 1e-12)
}

test "the best case is Chao's curve" {
  best = fit(shakespeare.rare).best_case(shakespeare.rare)
  expect best.chance_left(1.0).is_near((-2.0 * 4_343.0 / 14_376.0).exp(), 1e-9)
}

test "any counts give a chance that falls, and falls fastest in the best case" (rare: RareCounts) {
  model = fit(rare)
  var before = 1.0
  for step in 0..=6 {
    growth = F64(step) / 2.0
    chance = model.chance_left(growth)
    expect 0.0 <= chance <= before
    expect model.best_case(rare).chance_left(growth) <= chance + 1e-12
    expect 0.0 <= model.discoveries(growth) <= growth + 1e-12
    before = chance
  }
}
