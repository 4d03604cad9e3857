// Runs whose numbers are far too large for the models.
import random { Rng }
import spacing { Layout, Limits, Opening, Request, Stretch, lay_out }
import ./model
import ./samples { small_request, with_facing_openings, with_openings }

const longest = 1_000_000_000_000_000

fn scaled_limits(limits: Limits, factor: Int) -> Limits {
  Limits { min: limits.min * factor, max: limits.max * factor }
}

// The same request, in a unit that's `factor` times smaller.
fn scaled(request: Request, factor: Int) -> Request {
  Request {
    ..request,
    length: request.length * factor,
    item_width: request.item_width * factor,
    gaps: scaled_limits(request.gaps, factor),
    start_gap: request.start_gap.map(limits => scaled_limits(limits, factor)),
    end_gap: request.end_gap.map(limits => scaled_limits(limits, factor)),
    required: request.required.map(at => at * factor),
    forbidden: request.forbidden.map(s => Stretch { from: s.from * factor, to: s.to * factor }),
    standard_gap: request.standard_gap.map(gap => gap * factor),
    openings: request.openings.map(opening => Opening {
      width: opening.width * factor,
      from: opening.from * factor,
      to: opening.to * factor,
    }),
  }
}

fn extreme(edit rng: Rng) -> Int {
  choices: List<Int> = [0, 1, 2, longest / 3, longest / 2, longest - 1, longest]
  choices[rng.below(choices.size)]
}

// The count, the gaps off the standard and the squares, once a layout is scaled by `factor`. The
// openings are in these, and add the same to every layout of one request.
fn scaled_score(request: Request, layout: Layout, factor: Int) -> (Int, Int, i128) {
  off_standard = layout.gaps.count(gap => request.standard_gap != gap)
  (layout.positions.size, off_standard, layout.gaps.sum(gap => i128(gap) * gap) * factor * factor)
}

test "a finer unit never gives a worse layout, with or without openings" (seed: u64) {
  var rng = random.new(seed)
  for coarse in [
    small_request(edit rng),
    with_openings(edit rng, small_request(edit rng), 3),
    with_facing_openings(edit rng, small_request(edit rng)),
  ] {
    factor = longest / 50 - rng.below(1_000)
    fine = scaled(coarse, factor)

    // The coarse layout is still allowed, once it's scaled.
    layout = lay_out(coarse) catch _ { continue }
    expect scaled_score(fine, lay_out(fine), 1) <= scaled_score(coarse, layout, factor)
  }
}

test "no group of neighbors can be nudged to make a long run more even" (seed: u64) {
  var rng = random.new(seed), forbidden = List<Stretch>()
  for i in 1..8 {
    from = i * 120_000_000 + rng.below(50_000_000)
    forbidden.push(Stretch { from, to: from + rng.below(20_000_000) })
  }

  gaps = Limits { min: 10_000_000, max: 80_000_000 }
  request = Request {
    length: 1_000_000_000,
    item_width: 1,
    gaps,
    forbidden,
    count: 18 + rng.below(5),
  }

  layout = lay_out(request)
  for end in 1..=layout.positions.size {
    for start in 0..end {
      for nudge in [-1, 1] {
        var positions = copy layout.positions
        for edit at in positions[start..end] { at += nudge }
        rival = model.layout_at(request, positions) else continue
        expect model.score_of(request, layout) <= model.score_of(request, rival)
      }
    }
  }
}

test "numbers at the ends of their range don't overflow" (seed: u64) {
  var rng = random.new(seed)
  for _ in 0..100 {
    length = extreme(edit rng)
    largest = max(extreme(edit rng), length / 4)
    smallest = min(extreme(edit rng), largest)
    request = Request {
      length,
      shape: if rng.below(2) == 0 { :open } else { :closed },
      item_width: extreme(edit rng),
      gaps: Limits { min: smallest, max: largest },
      required: List.filled_by(rng.below(2), _ => extreme(edit rng)),
      forbidden: List.filled_by(rng.below(2), _ => Stretch {
        from: extreme(edit rng),
        to: extreme(edit rng),
      }),
      count: if rng.below(2) == 0 { none } else { rng.below(6) },
      is_symmetric: rng.below(2) == 0,
      standard_gap: [none, some(smallest), some(largest)][rng.below(3)],
    }

    layout = lay_out(request) catch _ { continue }
    expect layout.gaps.sum() + layout.positions.size * request.item_width == length
  }
}

test "openings whose widths and posts add up to more than an Int can hold are refused" {
  request = Request {
    length: longest,
    shape: each(:open, :closed),
    item_width: longest / 2,
    gaps: Limits { min: 0, max: longest },
    openings: List.filled_by(20_000, i => Opening { width: 1, from: i, to: i + 1 }),
  }

  expect lay_out(request) fails :nothing_fits | :opening_has_no_place(_)
}
