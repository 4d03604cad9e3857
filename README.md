# spacing

A Stet package that spaces posts, fasteners or ornaments along a run as evenly as possible, given required positions, forbidden stretches and limits on every gap. It chooses the count and the positions. Everything is in whole units of your choice, up to 10^15.

Add it to a program with `stet add PATH/TO/THIS/FOLDER local/spacing`.

```stet
import local/spacing { Limits, Request, Stretch, lay_out }

fn main() {
  fence = Request {
    length: 14_000,
    item_width: 100,
    gaps: Limits { min: 900, max: 2_400 },
    start_gap: Limits { min: 0, max: 0 },  // A post is flush with each end.
    end_gap: Limits { min: 0, max: 0 },
    required: [3_000],  // A gatepost
    forbidden: [Stretch { from: 7_100, to: 7_900 }],  // A drain
  }

  layout = lay_out(fence) catch problem {
    Console.print("No fence: {problem}")
    return
  }

  Console.print("{layout.positions}")  // [0, 1500, 3000, 5000, 6999, 9299, 11600, 13900]
  Console.print("{layout.gaps}")  // [0, 1400, 1400, 1900, 1899, 2200, 2201, 2200, 0]
}
```

To leave room for a gate, list an `Opening`. This one is 3,000 wide, and slides anywhere from 6,000 to 12,000:

```stet
import local/spacing { Limits, Opening, Request, lay_out }

fn main() {
  layout = lay_out(Request {
    length: 20_000,
    item_width: 100,
    gaps: Limits { min: 900, max: 2_400 },
    start_gap: Limits { min: 0, max: 0 },
    end_gap: Limits { min: 0, max: 0 },
    openings: [Opening { width: 3_000, from: 6_000, to: 12_000 }],
  })

  gate = layout.openings[0]
  Console.print("{layout.positions}")  // [0, 2400, 4800, 7200, 10300, 12700, 15100, 17500, 19900]
  Console.print("{layout.gaps[gate.gap_index]} from {gate.start}")  // 3000 from 7300
}
```

demo/main.stet also plans a shirt's buttons and a drum's tacks, and draws them.

## A request
| Field | Meaning |
|-|-|
| `length`, `item_width` | The width may be 0, for marks or to work center to center. |
| `gaps` | The limits on the clear space between items. |
| `shape` | `:open` (the default), or `:closed` for a run that comes back to its start. |
| `start_gap`, `end_gap` | The limits at an open run's ends. Each is the same as `gaps` if you leave it out. |
| `required` | Positions that must have an item. |
| `forbidden` | Stretches that no item may touch, even at an edge. On a closed run, one whose `from` is above its `to` passes over the starting point. |
| `count` | The number of items. Leave it out to get the fewest. |
| `is_symmetric` | Mirrors the layout about an open run's middle, or a closed run's starting point. |
| `standard_gap` | Makes as many gaps as possible exactly this size, without adding an item. |
| `openings` | Gaps of an exact `width` between two items, each wholly within its range, `from` to `to`. A longer range lets one slide to where the layout is best. The limits on gaps don't apply to them, and ranges may share only an edge. On a closed run, a range whose `from` is above its `to` passes over the starting point. |

Only the first two rows are needed. A position is the distance from the starting point to an item's **near edge**, and not to its center. Use `Distance.of(n)` to check a number that comes from outside.

## The answer
A `Layout` has the `positions` in order, and the `gaps`. An open run has a gap before each item and one after the last, and a closed run has one after each item. Of all the layouts with that count, and with the most standard gaps if you set one, it has the least sum of squared gaps. Openings count toward neither.

The `gaps` include the openings. `openings` has a `Placement` for each, in the order that you listed them: the `start` of its clear space, and its `gap_index` in `gaps`, counting from 0. On a closed run, `start` is below the length.

Otherwise `lay_out` fails with a `Problem`, which prints as a sentence. `:required_is_forbidden`, `:opening_has_no_place`, `:stretch_too_wide`, `:stretch_blocks_end` and `:nothing_fits` mean that there's no layout, and you get the first of those that applies. The other cases name a mistake in the request, and come before them.

Crossing a stretch takes a gap of its length plus 2. If that's more than `gaps.max`, `:stretch_too_wide(stretch, gap)` gives the stretch as you listed it, and the gap that it needs:

```stet
layout = lay_out(fence) catch :stretch_too_wide(pond, gap) {
  Console.print("{pond.from} to {pond.to} needs {gap}")  // 8000 to 11000 needs 3002
  return
}
```

A stretch isn't too wide if an opening or an end gap could hold it, or it's wholly past an open run's end.

Nor is it if no item fits between it and an end of an open run, since then it can't be crossed. If an item fits on its other side, and the gap at the blocked end can't hold it, `:stretch_blocks_end(stretch, side, gap)` gives the stretch as you listed it, the `End` that it blocks (`:start` or `:end`), and the smallest gap at that end that clears it. That's so however short the stretch is:

```stet
layout = lay_out(fence) catch :stretch_blocks_end(lake, side, gap) {
  Console.print("{lake.from} to {lake.to} needs {gap} at the {side}")  // 19000 to 30000 needs 1001 at the end
  return
}
```

**A gap that's given with a refusal is the least that could do.** It only gets past that one stretch. Other rules, such as the count, the symmetry or another stretch, may call for more, or leave no layout at all.

If several stretches qualify for a reason, you get the one with the lowest `from`, and then the lowest `to`. On an open run, a stretch with no room for an item on either side is named by neither reason. Stretches that only block the way together, or with their mirror images, get `:nothing_fits`.

## What's proved, checked and tested
The rules are written out in engine/rules.stet, and the claims are on `lay_out`.

**Proved,** for every request:
- The call ends, with a layout or a `Problem`. It doesn't overflow or panic.
- Every required position is used, no item touches a forbidden stretch or overlaps another, and the count and the symmetry are as you asked.
- Every opening is a gap of its own between two items, exactly as wide as you asked, inside its range, and where the answer says it is. In a symmetric layout, its mirror image is itself or another that you listed.
- Every other gap is within its limits.
- The gaps are the real distances between the positions, and gaps plus items equal the run's length.
- A request with a mistake is always refused.
- A request with a stretch that's too wide, or that blocks an end, is always refused. That stretch leaves no layout by itself, with any count and wherever the openings go.
- On an open run, the gap that's given with such a stretch leaves the items beside it on the run and clear of it, and no smaller gap does.
- A refusal gives the first of these reasons that applies:
  1. A mistake that your request really has.
  2. `:required_is_forbidden`, with a required item and a stretch that it touches.
  3. `:opening_has_no_place`, with an opening that has no place.
  4. `:stretch_too_wide`, with a stretch that you listed, and its length plus 2. If several are too wide, it's the one with the lowest `from` and then the lowest `to`, whatever your list's order.
  5. `:stretch_blocks_end`, with a stretch that you listed and the end that it blocks. If several block an end, it's chosen in the same way.
  6. `:nothing_fits`.

**Proved** for a request with no openings, and **only tested** for one that has some:
- A request without mistakes gets a layout if it has one at all, so `:nothing_fits` is true.
- No layout has fewer items than the one that you get, unless you set the count.
- No layout with that count has more standard gaps, and none with as many has a smaller sum of squared gaps.

**Where the proofs stop:**
- They take the spec to mean what NOTES.md says, such as that sharing an edge is touching.
- They set no limit on time or memory, so a call can still run out of either. Some long runs take a minute and several gigabytes (see Speed). They also assume enough stack for one recursion, which halves a list at each level.
- They start from a `Request`. Building one with a number that isn't a `Distance` panics in your own code.

**Checked on every call:** the finished layout is measured against the rules once more. That check is proved to pass.

**Only tested:**
- Which of several equally good layouts you get. That covers how regularly the spare units are spread, where the gaps that aren't standard go, how a closed run is turned, where an opening goes if several places are as good, and that the order of your lists doesn't change the layout. These are tried on generated requests.
- The wording of each `Problem`.
- Time and memory. benchmark/main.stet lays out over a hundred fences, with all kinds of end gaps and standard gaps, and allows each 5 s and 500 MB. It leaves out those that are still slow (see Speed).

If a request has several mistakes, several required items that are forbidden, or several openings with no place, the one that's named can depend on the order of your lists.

As a check on engine/rules.stet itself, the tests also compare small runs with a model that tries every layout, and longer ones, symmetric or not, with models that work unit by unit. Those models try every place for the openings too, and they're what tests that a layout with openings is the best, and that none was missed.

## Speed
Time and memory depend on the number of items and obstacles, and usually little on the unit. These fences are in millimeters, with items of 100 and gaps of 1,200 to 2,400. They have an obstacle somewhere in each 50 m, except where it says otherwise:

| Job | Items | Time | Memory |
|-|-:|-:|-:|
| 100 km, open | 40,000 | 0.4 s | 22 MB |
| The same, with 500 openings that each slide 20 m | 40,000 | 0.5 s | 32 MB |
| 2 km, open, with 10 such openings | 800 | 0.01 s | 14 MB |
| The same, with a set count and a standard gap | 1,000 to 1,500 | 0.03 s | 14 MB |
| 40 km, closed, with one required position | 16,000 | 0.2 s | 14 MB |
| 4 km, with a set count | 2,000 | 0.06 s | 14 MB |
| 4 km, open or closed, with a set count and a standard gap | 2,000 | 0.05 s | 14 MB |
| 16 km, with a set count, a standard gap and no obstacles | 8,000 | 0.1 s | 14 MB |
| 100 km, with end gaps of 0 to 3,000, a standard gap of 2,000 and no obstacles | 40,000 | 0.1 s | 14 MB |
| 100 km, with a standard gap of 2,398 and no obstacles, with or without a required position | 40,000 | 0.5 s | 56 MB |

### What's still slow
A search is usually quick if the obstacles make the best layout no worse than it would be without them. Otherwise three kinds of request get slow much faster than they get long:
- **A closed run with no required position,** unless it's symmetric, is searched once for each stretch and each opening. If you know where any one item goes, require it. A fixed opening does as well.
- **A set count** can take four times the time and memory for twice the items. With a standard gap, required positions or fixed openings make it far slower still.
- **A standard gap within about 1% of the largest,** on a run of many thousands of items, is slow as far as the last stretch that makes the layout worse. One stretch near the far end can be enough, and then it helps to measure from that end.

| Job | Items | Time | Memory |
|-|-:|-:|-:|
| 10 km, closed, with no required position | 4,000 | 2.5 s | 14 MB |
| 40 km, closed, with no required position | 16,000 | 64 s | 14 MB |
| 600 m, closed, with 300 stretches, a set count and a standard gap | 300 | up to 4 s or more | 14 MB |
| 40 km, with a set count | 20,000 | 4 s | 0.3 GB |
| A count of 4,000 on 8,000,100, with a stretch of 100 every 1,000 | 4,000 | 0.5 to 0.9 s | 34 to 64 MB |
| 1 km, with a set count, a standard gap, 5 required positions and no obstacles | 600 | up to 6 s or more | 0.3 GB |
| 2 km, with those and 10 sliding openings, and the usual obstacles | 1,000 | 5 to 18 s | 0.3 to 1 GB |
| 100 km, with a standard gap of 2,398 | 40,000 | 4 s | 0.3 GB |
| The same, with just a stretch of 500 every 50,000 from 10,700 on | 40,000 | 37 s | 2.5 GB |
| The same, with just a stretch of 500 that's 10 m from the far end | 40,000 | 39 s | 2.7 GB |
| That run, with a standard gap of 2,399 | 40,000 | 63 s | 5.2 GB |
| 100 km, with a standard gap of 2,398, no obstacles, a required position and a count one above the fewest | 40,000 | 37 s | 2.6 GB |

Nothing is refused for its size. If requests come from strangers, bound the number of items (`count`, or about one for each `item_width + gaps.max` of the length) and the three lists, and give the call limits on time and memory too.
