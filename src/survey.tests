import random
import ./large { Cutoff, Large }

// For each region, its blocks in their drawn order.
type File = List<List<Tally>>

fn survey_of(file: File, cutoff: Cutoff? = none) -> Survey {
  Survey(file.map(blocks => Extent {
    blocks: blocks.size,
    rows: blocks.sum(block => block.rows),
    cutoff,
    large: Large {
      rows: blocks.sum(block => block.large.rows),
      cents: blocks.sum(block => block.large.cents),
    },
    all_large_blocks: blocks.count(block => block.large.rows == block.rows),
  }))
}

fn Survey.deliver(edit self, file: File, turn: Turn) {
  @receive(turn, file[turn.region][turn.rank])
}

fn true_total(file: File) -> i128 { file.sum(blocks => blocks.sum(block => block.cents)) }

// Amounts are skewed, as spending is, and neighboring rows are somewhat alike.
fn random_block(edit rng: random.Rng, scale: F64, cutoff: Cutoff?) -> Tally {
  level = 0.3 * rng.normal()
  var amounts = List<Int>()
  for _ in 0..rng.between(5, 20) {
    amounts.push((scale * (level + rng.normal()).exp()).to_int() else panic("too large"))
  }

  Tally.of(amounts, cutoff)
}

fn random_file(edit rng: random.Rng, region_sizes: [Int], cutoff: Cutoff? = none) -> File {
  var file = File()
  for region, size in region_sizes {
    var blocks = List<Tally>()
    for _ in 0..size {
      blocks.push(random_block(edit rng, 1_000.0 * F64(region * region + 1), cutoff))
    }

    file.push(blocks)
  }

  file
}

// Returns the estimates after each number of blocks, when they arrive one by one as they're drawn.
fn estimates_in_order(file: File, cutoff: Cutoff?) -> List<List<Estimate?>> {
  var survey = survey_of(file, cutoff), history = List<List<Estimate?>>()
  loop {
    history.push(survey.strata.map(stratum => stratum.estimate()))
    survey.deliver(file, survey.awaited().first() else return history)
  }
}

type RegionSize = Int where 1 <= it <= 30

test "however blocks arrive or repeat, the estimates are the same, and they end exact" (
  sizes: List<RegionSize>,
  seed: Int,
) {
  var rng = random.new(seed)
  cutoff: Cutoff? = each(none, 500, 20_000)
  file = random_file(edit rng, sizes.first_items(20), cutoff)
  expected = estimates_in_order(file, cutoff)
  var survey = survey_of(file, cutoff), arrived = List<Turn>()
  while rng.choice(survey.awaited()) is some(turn) {
    expect not survey.is_complete() and survey.overall()?.margin != 0
    expect not arrived.has(turn)
    arrived.push(turn)
    survey.deliver(file, turn)
    if rng.choice(arrived) is some(repeat) { survey.deliver(file, repeat) }

    expect survey.strata.map(stratum => stratum.estimate()) == expected[survey.counted_blocks()]
    expect (survey.overall() is none) == survey.strata.any(stratum => stratum.counted.rows == 0)
  }

  expect survey.is_complete() and arrived.size == file.sum(blocks => blocks.size)
  expect survey.overall() == Estimate { total: true_total(file), margin: 0 }
}

test "one slow block holds back every later one, in any region" {
  var rng = random.new(1)
  file = random_file(edit rng, [20, 20])
  var survey = survey_of(file)
  turns = survey.awaited()
  for turn in turns[1..] { survey.deliver(file, turn) }
  expect survey.counted_blocks() == 0 and survey.awaited() == turns[..1]

  survey.deliver(file, turns[0])
  expect survey.counted_blocks() == 16 and survey.awaited().size == 16
}

test "a file with no rows is complete at once" {
  survey = survey_of([])
  expect survey.is_complete() and survey.overall() == Estimate { total: 0, margin: 0 }
}

test "on mildly skewed amounts, the true total is within the margin about 95% of the time" {
  var rng = random.new(2027)
  var file = random_file(edit rng, [200, 100, 60, 40])
  truth = true_total(file)
  blocks_seen = each(12, 40, 80, 200)
  var hits = 0, error: i128 = 0, margins: i128 = 0
  for _ in 0..400 {
    for edit blocks in file { rng.shuffle(edit blocks) }
    var survey = survey_of(file)
    for _ in 0..blocks_seen { survey.deliver(file, survey.awaited()[0]) }
    found = survey.overall() else panic("every region is sampled")
    error += found.total - truth
    margin = found.margin else panic("every region has two blocks")
    margins += margin
    if (found.total - truth).abs() <= margin { hits += 1 }
  }

  // The margin errs on the wide side at first, but it isn't so wide that it never misses.
  expect hits >= 372 and (blocks_seen < 200 or hits <= 394)

  // A region whose first blocks run low also seems to vary less, and so is corrected later. That
  // comes with giving turns by variation, but it has to stay small beside the margin.
  expect error.abs() < margins / 6
}

// ## What README.md says of the margins

// Ten regions, each with 200 blocks of 200 lognormal amounts whose median is $100.
fn lognormal_file(edit rng: random.Rng, sigma: F64, is_sorted: Bool) -> File {
  var file = File()
  for _ in 0..10 {
    var amounts = List<Int>()
    for _ in 0..40_000 {
      amounts.push((10_000.0 * (sigma * rng.normal()).exp()).to_int() else panic("too large"))
    }

    if is_sorted { amounts.sort_by_int(amount => amount) }
    file.push(amounts.chunks(200).map(block => Tally.of(block)))
  }

  file
}

// Uploads each of 20 files 50 times, and looks when a quarter of its blocks are counted. Returns
// percentages: how often the overall margin held the truth, the same for the file that did worst,
// the total's mean error, and the median margin.
fn trial(sigma: F64, is_sorted: Bool) -> Text {
  var rng = random.new(2027), hits = List.filled(20, 0), error = 0.0, margins = List<F64>()
  for number in 0..hits.size {
    var file = lognormal_file(edit rng, sigma, is_sorted)
    truth = true_total(file)
    for _ in 0..50 {
      for edit blocks in file { rng.shuffle(edit blocks) }
      var survey = survey_of(file)
      for _ in 0..500 { survey.deliver(file, survey.awaited()[0]) }
      found = survey.overall() else panic("every region is sampled")
      margin = found.margin else panic("every region has two blocks")
      if (found.total - truth).abs() <= margin { hits[number] += 1 }
      error += 100.0 * F64(found.total - truth) / F64(truth)
      margins.push(100.0 * F64(margin) / F64(truth))
    }
  }

  uploads = margins.size
  held = (100.0 * F64(hits.sum()) / F64(uploads)).to_fixed(0)
  held_least = 2 * hits.sorted()[0]
  median_margin = margins.sorted_by(margin => margin)[uploads / 2]
  "{held} {held_least} {(error / F64(uploads)).to_fixed(1)} {median_margin.to_fixed(1)}"
}

// These are measurements and not targets. If a change moves them, put the new ones in README.md.
test "the margins do as well, and as badly, as README.md's table says" {
  set_time_limit(120s)
  (sigma, is_sorted, published) = each(
    (1.0, false, "97 94 -0.0 0.8"),
    (2.0, false, "91 80 -0.8 3.4"),
    (2.5, false, "78 54 -3.1 6.1"),
    (1.0, true, "85 78 -3.1 9.1"),
    (2.0, true, "38 30 -21.9 17.9"),
    (2.5, true, "24 16 -37.1 18.7"),
  )
  expect trial(sigma, is_sorted) == published
}
