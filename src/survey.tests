import random

// For each region, its blocks in their drawn order.
type File = List<List<Tally>>

fn survey_of(file: File) -> Survey {
  Survey(file.map(blocks => Extent { blocks: blocks.size, rows: blocks.sum(block => block.rows) }))
}

fn Survey.deliver(edit self, file: File, turn: Turn) {
  @receive(turn, file[turn.region][turn.rank])
}

fn true_total(file: File) -> i128 { file.sum(blocks => blocks.sum(block => block.cents)) }

// Amounts are skewed, as spending is, and neighboring rows are somewhat alike.
fn random_block(edit rng: random.Rng, scale: F64) -> Tally {
  level = 0.3 * rng.normal()
  var amounts = List<Int>()
  for _ in 0..rng.between(5, 20) {
    amounts.push((scale * (level + rng.normal()).exp()).to_int() else panic("too large"))
  }

  Tally.of(amounts)
}

fn random_file(edit rng: random.Rng, region_sizes: [Int]) -> File {
  var file = File()
  for region, size in region_sizes {
    var blocks = List<Tally>()
    for _ in 0..size {
      blocks.push(random_block(edit rng, 1_000.0 * F64(region * region + 1)))
    }

    file.push(blocks)
  }

  file
}

// Returns the estimates after each number of blocks, when they arrive one by one as they're drawn.
fn estimates_in_order(file: File) -> List<List<Estimate?>> {
  var survey = survey_of(file), history = List<List<Estimate?>>()
  loop {
    history.push(survey.strata.map(stratum => stratum.estimate()))
    survey.deliver(file, survey.awaited().first() else return history)
  }
}

type RegionSize = Int where 1 <= it <= 30

test "however blocks arrive or repeat, the estimates are the same, and they end exact" (
  sizes: List<RegionSize>,
  seed: Int,
) {
  var rng = random.new(seed)
  file = random_file(edit rng, sizes.first_items(20))
  expected = estimates_in_order(file)
  var survey = survey_of(file), arrived = List<Turn>()
  while rng.choice(survey.awaited()) is some(turn) {
    expect not survey.is_complete() and survey.overall()?.margin != 0
    expect not arrived.has(turn)
    arrived.push(turn)
    survey.deliver(file, turn)
    if rng.choice(arrived) is some(repeat) { survey.deliver(file, repeat) }

    expect survey.strata.map(stratum => stratum.estimate()) == expected[survey.counted_blocks()]
    expect (survey.overall() is none) == survey.strata.any(stratum => stratum.counted.rows == 0)
  }

  expect survey.is_complete() and arrived.size == file.sum(blocks => blocks.size)
  expect survey.overall() == Estimate { total: true_total(file), margin: 0 }
}

test "one slow block holds back every later one, in any region" {
  var rng = random.new(1)
  file = random_file(edit rng, [20, 20])
  var survey = survey_of(file)
  turns = survey.awaited()
  for turn in turns[1..] { survey.deliver(file, turn) }
  expect survey.counted_blocks() == 0 and survey.awaited() == turns[..1]

  survey.deliver(file, turns[0])
  expect survey.counted_blocks() == 16 and survey.awaited().size == 16
}

test "a file with no rows is complete at once" {
  survey = survey_of([])
  expect survey.is_complete() and survey.overall() == Estimate { total: 0, margin: 0 }
}

test "the true total is within the margin about 95% of the time" {
  var rng = random.new(2027)
  var file = random_file(edit rng, [200, 100, 60, 40])
  truth = true_total(file)
  blocks_seen = each(12, 40, 80, 200)
  var hits = 0, error: i128 = 0, margins: i128 = 0
  for _ in 0..400 {
    for edit blocks in file { rng.shuffle(edit blocks) }
    var survey = survey_of(file)
    for _ in 0..blocks_seen { survey.deliver(file, survey.awaited()[0]) }
    found = survey.overall() else panic("every region is sampled")
    error += found.total - truth
    margin = found.margin else panic("every region has two blocks")
    margins += margin
    if (found.total - truth).abs() <= margin { hits += 1 }
  }

  // The margin errs on the wide side at first, but it isn't so wide that it never misses.
  expect hits >= 372 and (blocks_seen < 200 or hits <= 394)

  // A region whose first blocks run low also seems to vary less, and so is corrected later. That
  // comes with giving turns by variation, but it has to stay small beside the margin.
  expect error.abs() < margins / 6
}
