import random
import ./grain_model { brandon, edges_after, palumbo }
import ./model { Turn }
import ./samples { measure, measure_away_from, random_turn }
import ./search

const classes: List<(Text, Turn)> = model.named_classes(99)

fn Catalog.name_for(self, boundary: Measured) -> Text {
  fit = @classify(boundary).fit else return "general"
  @entries[fit.at].name
}

// Any one of the descriptions of a boundary.
fn disguised(edit rng: random.Rng, turn: Turn) -> Turn {
  from_either_side = [turn[0] * [1, -1][rng.below(2)], turn[1], turn[2], turn[3]]
  (left, right) = (model.cube_turns[rng.below(48)], model.cube_turns[rng.below(48)])
  model.multiply(model.multiply(left, from_either_side), right)
}

fn Criterion.in_model(self, sigma: F64) -> F64 {
  match self {
    :brandon => brandon(sigma)
    :palumbo => palumbo(sigma)
    :fixed(tolerance) => tolerance
  }
}

test "every cap on Σ lists just its classes, by Σ and then by letter" {
  max_sigma = each(1..=99)
  expect Catalog(:brandon, max_sigma).entries
      .map(entry => (entry.name, entry.sigma, entry.descriptions[0]))
    == model.named_classes(max_sigma).map(((name, turn)) => (name, model.sigma(turn), turn))
}

test "agrees with trying every description of every class" (seed: u32) {
  var rng = random.new(seed)
  criterion = [Criterion.brandon, :palumbo, :fixed(0.1 + 10.0 * rng.float())][rng.below(3)]
  max_sigma = [29, 99, 1 + rng.below(99)][rng.below(3)]
  planted = disguised(edit rng, classes[rng.below(classes.size)].1)
  boundary = measure_away_from(edit rng, planted, 6.0 * rng.float().powi(2))

  catalog = Catalog(criterion, max_sigma)
  verdict = catalog.classify(boundary)
  expected =
    grain_model.classify(edges_after(boundary.parts), max_sigma, sigma => criterion.in_model(sigma))
  expect (verdict.angle - expected.angle).abs() < 1e-12
  expect catalog.name_for(boundary) == (expected.class?.0 else "general")
  if verdict.fit is some(fit) and expected.class is some((_, deviation)) {
    expect (fit.true_deviation - deviation).abs() < 1e-12
  }
}

test "one tolerance for all gives near's class and deviation, up to the cap on Σ" (seed: u32) {
  var rng = random.new(seed)
  tolerance = 0.3 * 600.0.pow(rng.float().powi(3))
  catalog = Catalog(:fixed(tolerance), 99)
  for _ in 0..10 {
    boundary = measure(random_turn(edit rng, 1_000_000))
    found = search.simplest_match(boundary, tolerance)
    if catalog.classify(boundary).fit is some(fit) {
      expect catalog.entries[fit.at].name == Class.of_rotation(found.rotation()).name()
      expect (fit.true_deviation - found.capped_deviation).abs() < 1.1e-9
    } else {
      expect found.sigma > 99
    }
  }
}

// Rules 6 and 7 of NOTES.md, by true angles. Outside the allowance, another description of the
// class may be nearer.
test "each class's allowance includes its edge, and nothing past it" (seed: u32) {
  var rng = random.new(seed)
  criterion = [Criterion.brandon, :palumbo, :fixed(0.000_001), :fixed(1.0)][rng.below(4)]
  for at, entry in Catalog(criterion, 99).entries {
    alone = Catalog { entries: [entry] }
    planted = disguised(edit rng, classes[at].1)
    allowance = criterion.in_model(F64(model.sigma(planted)))
    expect alone.name_for(measure_away_from(edit rng, planted, allowance)) == classes[at].0

    outside = measure_away_from(edit rng, planted, allowance + 2e-12)
    if alone.classify(outside).fit is not none {
      expect grain_model.deviation(edges_after(outside.parts), planted) <= allowance + 1e-12
    }
  }
}

test "between Σ27a and Σ27b the nearer wins, and a dead heat goes to Σ27a however it's described" {
  (between, winner) = each(samples.around_dead_heat())
  expect Catalog(:fixed(samples.dead_heat_tolerance), 29).name_for(between) == winner
}

test "the deviation is from the nearer of a class's descriptions, even if they all but tie" (
  seed: u32,
) {
  var rng = random.new(seed)
  entries = Catalog(:fixed(180.0), 29).entries
  entry = entries[rng.below(entries.size)]
  weight = 1.0 + 4e-11 * (rng.float() - 0.5)
  boundary = samples.blend(entry.descriptions[0], entry.descriptions[1], weight)
  fit = Catalog { entries: [entry] }.classify(boundary).fit else panic("everything is within 180°")
  expected = grain_model.deviation(edges_after(boundary.parts), entry.descriptions[0])
  expect (fit.true_deviation - expected).abs() < 1e-12
}
