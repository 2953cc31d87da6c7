import ./problem { Problem }
import ./samples { Sample, runs_cleanly }
import ./times { Ticks }

type Widening = Int where 0 <= it <= 8

// Up to three of a sample's soaks get a window.
data SampleRecipe { sample: Sample, windows: [(u8, Widening); 3] }

fn SampleRecipe.recipe(self) -> Recipe {
  var most = @sample.dips.map(dip => Ticks(dip.soak))
  if not most.is_empty() {
    for (pick, extra) in @windows { most[pick % most.size] += extra }
  }

  Recipe { line: Frozen.of(@sample.line()), most, has_windows: true }
}

// Every choice whose soaks are whole parts of a tick. The least total comes first, then the
// shortest soak 1, and so on, which is how ties are broken.
fn every_choice(recipe: Recipe, parts: Positive) -> List<List<i128>> {
  var all: List<List<i128>> = [[]]
  for i, most in recipe.most {
    var longer = List<List<i128>>()
    for soaks in all {
      for length in recipe.line.soak(i).length() * parts..=most * parts {
        longer.push(soaks + [length])
      }
    }

    all = longer
  }

  all.sorted_by(soaks => soaks.sum())
}

fn with_soaks(recipe: Recipe, soaks: [i128], parts: Positive) -> Line {
  var starts: List<i128> = [0]
  for i, soak in soaks {
    starts.push(starts[i] + recipe.line.moves[i].length() * parts + soak)
  }

  recipe.line.retimed(starts, parts)
}

// At one interval, the best soaks are sums of whole ticks and cycles, so no finer ones need trying.
fn first_that_runs(recipe: Recipe, ticks: i128, parts: Positive) -> Line? {
  for soaks in every_choice(recipe, parts) {
    line = with_soaks(recipe, soaks, parts)
    if clash.find(line, whole(ticks)) is none { return line }
  }

  none
}

test "no whole soaks have a shorter cycle, or win the tie" (generated: SampleRecipe) {
  recipe = generated.recipe()
  choice = for_shortest_cycle(recipe).choice
  cycle = choice.interval.divided_by(choice.line.parts)
  chosen = List.filled_by(recipe.most.size, i => i128(choice.line.soak(i).length()))
  expect runs_cleanly(choice.line, choice.interval.numerator, choice.interval.denominator)
  for soaks in every_choice(recipe, 1) {
    theirs = intervals.permitted(with_soaks(recipe, soaks, 1))[0].from
    scaled = soaks.map(soak => soak * choice.line.parts)
    expect not theirs.is_below(cycle)
    expect cycle.is_below(theirs) or (chosen.sum(), chosen) <= (scaled.sum(), scaled)
  }
}

test "an interval gets the first soaks that work, of all that there are" (
  generated: SampleRecipe,
  above: Widening,
) {
  recipe = generated.recipe()
  shortest = for_shortest_cycle(recipe).choice
  halves = shortest.interval.times(2).divided_by(shortest.line.parts).floor() + above * above - 1
  chosen: Line? = match for_interval(recipe, Fraction { numerator: halves, denominator: 2 }) {
    :permitted(choice) => choice.line.value
    :forbidden(_) => none
  }

  expect chosen == first_that_runs(recipe, halves, 2)
}

type Step = Int where 1 <= it <= 30

test "a step gets the first cycle at which any soaks work, and the first soaks that do" (
  generated: SampleRecipe,
  step: Step,
) {
  recipe = generated.recipe()
  choice = for_step(recipe, step).to_set
  var cycle: i128 = step
  while first_that_runs(recipe, cycle, 1) is none { cycle += step }
  expect choice.interval == whole(cycle) and choice.line.value == first_that_runs(recipe, cycle, 1)
  expect runs_cleanly(choice.line, cycle, 1)
}

// Short soaks keep the hoist busy, and a window on each leaves many orders of its moves to try.
test "trying the hoist's orders changes no answer" (
  sample: Sample,
  widths: [Widening; 6],
  step: Step?,
) {
  busy = Sample {
    ..sample,
    dips: sample.dips.map(dip => samples.Dip { ..dip, soak: dip.soak / 3 }),
  }

  most = List.filled_by(busy.dips.size, i => Ticks(busy.dips[i].soak + 2 * widths[i]))
  problem = problem_for(Recipe { line: Frozen.of(busy.line()), most, has_windows: true }, step)
  for (shortest, longest) in [(1, 200), (2, 3), (25, 25), (33, 33)] {
    (from, to) = (whole(shortest * (step else 1)), whole(longest * (step else 1)))
    match (
      search.best(problem, from, to),
      search.best(Problem { ..problem, hoist: none }, from, to),
    ) {
      (some(a), some(b)) => { expect not a.is_better_than(b) and not b.is_better_than(a) }
      (a, b) => { expect a == b }
    }
  }
}
