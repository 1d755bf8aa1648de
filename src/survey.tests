import random
import ./default_cutoff { Histogram }
import ./estimate { Estimate }
import ./large { Cutoff }
import ./tallies { extent_of }

// For each region, its blocks in their drawn order.
type File = List<List<Tally>>

fn survey_of(file: File, cutoff: Cutoff? = none) -> Survey {
  Survey(file.map(blocks => extent_of(blocks, cutoff)))
}

fn Survey.deliver(edit self, file: File, turn: Turn) {
  @receive(turn, file[turn.region][turn.rank])
}

// Estimates take only a name and the rows of a full block from a listing, so this has no more.
fn listing_of(file: File) -> Listing {
  var listed = Listing("a,b\n", 0, 1)
  for region, blocks in file {
    rows = blocks.map(block => block.rows).max() else panic("a region has blocks")
    listed.add_block("{region}", rows, 1, [0; 32])
  }

  listed
}

fn Survey.estimates(self, listed: Listing) -> List<Estimate?> {
  @regions(listed).map(region => region.estimate())
}

fn Survey.overall(self, listed: Listing) -> Estimate? { estimate.overall(@regions(listed)) }

fn true_total(file: File) -> i128 { file.sum(blocks => blocks.sum(block => block.cents)) }

// Amounts are skewed, as spending is, and neighboring rows are somewhat alike.
fn random_block(edit rng: random.Rng, scale: F64, cutoff: Cutoff?) -> Tally {
  level = 0.3 * rng.normal()
  var amounts = List<Int>()
  for _ in 0..rng.between(5, 20) {
    amounts.push((scale * (level + rng.normal()).exp()).to_int() else panic("too large"))
  }

  Tally.of(amounts, cutoff)
}

fn random_file(edit rng: random.Rng, region_sizes: [Int], cutoff: Cutoff? = none) -> File {
  var file = File()
  for region, size in region_sizes {
    var blocks = List<Tally>()
    for _ in 0..size {
      blocks.push(random_block(edit rng, 1_000.0 * F64(region * region + 1), cutoff))
    }

    file.push(blocks)
  }

  file
}

// Returns the estimates after each number of blocks, when they arrive one by one as they're drawn.
fn estimates_in_order(file: File, cutoff: Cutoff?) -> List<List<Estimate?>> {
  listed = listing_of(file)
  var survey = survey_of(file, cutoff), history = List<List<Estimate?>>()
  loop {
    history.push(survey.estimates(listed))
    survey.deliver(file, survey.awaited().first() else return history)
  }
}

type RegionSize = Int where 1 <= it <= 30

test "however blocks arrive or repeat, the estimates are the same, and they end exact" (
  sizes: List<RegionSize>,
  seed: Int,
) {
  var rng = random.new(seed)
  cutoff: Cutoff? = each(none, 500, 20_000)
  file = random_file(edit rng, sizes.first_items(20), cutoff)
  (listed, expected) = (listing_of(file), estimates_in_order(file, cutoff))
  var survey = survey_of(file, cutoff), arrived = List<Turn>()
  while rng.choice(survey.awaited()) is some(turn) {
    expect not survey.is_complete() and survey.overall(listed)?.margin != 0
    expect not arrived.has(turn)
    arrived.push(turn)
    survey.deliver(file, turn)
    if rng.choice(arrived) is some(repeat) { survey.deliver(file, repeat) }

    expect survey.estimates(listed) == expected[survey.counted_blocks()]
    expect (survey.overall(listed) is none)
      == survey.strata.any(stratum => stratum.counted.rows == 0)
  }

  expect survey.is_complete() and arrived.size == file.sum(blocks => blocks.size)
  expect survey.overall(listed) == Estimate { total: true_total(file), margin: 0 }
}

test "one slow block holds back every later one, in any region" {
  var rng = random.new(1)
  file = random_file(edit rng, [20, 20])
  var survey = survey_of(file)
  turns = survey.awaited()
  for turn in turns[1..] { survey.deliver(file, turn) }
  expect survey.counted_blocks() == 0 and survey.awaited() == turns[..1]

  survey.deliver(file, turns[0])
  expect survey.counted_blocks() == 16 and survey.awaited().size == 16
}

test "a file with no rows is complete at once" {
  survey = survey_of([])
  expect survey.is_complete() and survey.overall(listing_of([])) == Estimate { total: 0, margin: 0 }
}

test "on mildly skewed amounts, the true total is within the margin about 95% of the time" {
  var rng = random.new(2027)
  var file = random_file(edit rng, [200, 100, 60, 40])
  (listed, truth) = (listing_of(file), true_total(file))
  blocks_seen = each(12, 40, 80, 200)
  var shown = 0, hits = 0, error: i128 = 0, margins: i128 = 0
  for _ in 0..400 {
    for edit blocks in file { rng.shuffle(edit blocks) }
    var survey = survey_of(file)
    for _ in 0..blocks_seen { survey.deliver(file, survey.awaited()[0]) }
    found = survey.overall(listed) else panic("every region is sampled")
    margin = found.margin else continue
    shown += 1
    error += found.total - truth
    margins += margin
    if (found.total - truth).abs() <= margin { hits += 1 }
  }

  // Three short blocks of a region aren't always enough for a margin.
  expect if blocks_seen == 12 { shown >= 200 } else { shown == 400 }

  // The margin errs on the wide side at first, but it isn't so wide that it never misses.
  expect 100 * hits >= 93 * shown and (blocks_seen < 200 or hits <= 394)

  // A region whose first blocks run low also seems to vary less, and so is corrected later. That
  // comes with giving turns by variation, but it has to stay small beside the margin.
  expect error.abs() < margins / 6
}

// ## What README.md says of the margins

// Ten regions, each with 200 blocks of 200 lognormal amounts. Their median is $100, or in the first
// region `first_median` cents. The cutoff, if there's one, is send's default.
data Recipe { sigma: F64, is_sorted: Bool, has_cutoff: Bool, first_median: F64 = 10_000.0 }

fn lognormal_file(edit rng: random.Rng, recipe: Recipe) -> (File, Cutoff?) {
  var regions = List<List<Int>>(), histogram = Histogram()
  for region in 0..10 {
    median = if region == 0 { recipe.first_median } else { 10_000.0 }
    var amounts = List<Int>()
    for _ in 0..40_000 {
      amounts.push((median * (recipe.sigma * rng.normal()).exp()).to_int() else panic("too large"))
    }

    for amount in amounts { histogram.add(amount) }
    if recipe.is_sorted { amounts.sort_by_int(amount => amount) }
    regions.push(amounts)
  }

  cutoff = if recipe.has_cutoff { histogram.cutoff() } else { none }
  (regions.map(amounts => amounts.chunks(200).map(block => Tally.of(block, cutoff))), cutoff)
}

// Uploads each of 20 files 50 times, and looks when a quarter of its blocks are counted. Returns
// percentages: how often the overall margin held the truth, the same for the file that did worst,
// the total's mean error, the median margin, and how often the first region's margin held.
fn trial(recipe: Recipe) -> Text {
  var rng = random.new(2027), hits = List.filled(20, 0), error = 0.0, margins = List<F64>()
  var first_hits = 0
  for number in 0..hits.size {
    (made, cutoff) = lognormal_file(edit rng, recipe)
    var file = made
    listed = listing_of(file)
    (truth, first_truth) = (true_total(file), file[0].sum(block => block.cents))
    for _ in 0..50 {
      for edit blocks in file { rng.shuffle(edit blocks) }
      var survey = survey_of(file, cutoff)
      for _ in 0..500 { survey.deliver(file, survey.awaited()[0]) }
      found = survey.overall(listed) else panic("every region is sampled")
      margin = found.margin else panic("every region has two blocks")
      if (found.total - truth).abs() <= margin { hits[number] += 1 }
      first = survey.estimates(listed)[0] else panic("every region is sampled")
      if first.margin is some(own) and (first.total - first_truth).abs() <= own { first_hits += 1 }
      error += 100.0 * F64(found.total - truth) / F64(truth)
      margins.push(100.0 * F64(margin) / F64(truth))
    }
  }

  uploads = margins.size
  held = (100.0 * F64(hits.sum()) / F64(uploads)).to_fixed(0)
  held_least = 2 * hits.sorted()[0]
  median_margin = margins.sorted_by(margin => margin)[uploads / 2]
  first_held = (100.0 * F64(first_hits) / F64(uploads)).to_fixed(0)
  "{held} {held_least} {(error / F64(uploads)).to_fixed(1)} {median_margin.to_fixed(1)} {first_held}"
}

// These are measurements and not targets. If a change moves them, put the new ones in README.md.
test "the margins do as well, and as badly, as README.md's table says" {
  set_time_limit(120s)
  (sigma, is_sorted, without_cutoff, with_cutoff) = each(
    (1.0, false, "97 94 -0.0 0.8 97", "97 90 0.0 0.6 97"),
    (2.0, false, "91 80 -0.8 3.4 94", "97 92 0.0 0.6 97"),
    (2.5, false, "78 54 -3.1 6.1 87", "96 90 0.0 0.4 97"),
    (1.0, true, "85 78 -3.1 9.1 91", "92 86 -1.2 7.2 94"),
    (2.0, true, "38 30 -21.9 17.9 64", "85 72 -2.2 7.0 89"),
    (2.5, true, "24 16 -37.1 18.7 46", "80 70 -1.5 4.3 88"),
  )
  (has_cutoff, published) = each((false, without_cutoff), (true, with_cutoff))
  expect trial(Recipe { sigma, is_sorted, has_cutoff }) == published
}

test "the cutoff does little for a region of small payments, as README.md says" {
  set_time_limit(120s)
  (has_cutoff, first_held) = each((false, " 52"), (true, " 59"))
  recipe = Recipe { sigma: 2.5, is_sorted: true, has_cutoff, first_median: 100.0 }
  expect trial(recipe).ends_with(first_held)
}
