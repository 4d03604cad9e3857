# spacing

This is a Stet package that works out where to put fence posts, buttons, shelf brackets or other items along a run, so that they look regular even when something is in the way. You give it the run's length, the items' width, limits on the gaps, any positions that must have an item, and any stretches that must stay clear. It chooses how many items to use and where each one goes, or it tells you why it can't. Every distance is a whole number in a unit of your choice, up to 10^15.

Every layout is proved to follow your request. If you ask for no openings, such as gates, it's also proved to be the best: it has the fewest items unless you set the count, then the most standard gaps if you ask for those, and then the most even ones. With openings, that part is only tested. Some long runs take a minute and several gigabytes. The last two sections have the details of both.

## From an empty folder to a fence
In an empty folder, make a program and add this package to it. Put the path of the folder that holds this README in place of `PATH/TO/SPACING`.

```sh
stet new . tool empty
stet add PATH/TO/SPACING local/spacing
```

Replace src/main.stet with this program, which plans 14 m of fence in millimeters:

```stet
import local/spacing { Limits, Request, Stretch, lay_out }

fn main() {
  fence = Request {
    length: 14_000,
    item_width: 100,
    gaps: Limits { min: 900, max: 2_400 },
    start_gap: Limits { min: 0, max: 0 },  // A post is flush with each end.
    end_gap: Limits { min: 0, max: 0 },
    required: [3_000],  // A gatepost
    forbidden: [Stretch { from: 7_100, to: 7_900 }],  // A drain
  }

  layout = lay_out(fence) catch problem {
    Console.print("No fence: {problem}")
    return
  }

  Console.print("Posts: {layout.positions}")
  Console.print("Gaps: {layout.gaps}")
}
```

Then `stet run` prints the fence:

```text
Posts: [0, 1500, 3000, 5000, 6999, 9299, 11600, 13900]
Gaps: [0, 1400, 1400, 1900, 1899, 2200, 2201, 2200, 0]
```

Each example below is a whole src/main.stet too, and is followed by what it prints. For a shirt's buttons and a drum's tacks, with drawings, run `stet run demo/main.stet` in this package's folder.

## Leaving room for a gate
List an `Opening` for each gate. This one is 3,000 wide, and may slide anywhere from 6,000 to 12,000:

```stet
import local/spacing { Limits, Opening, Request, lay_out }

fn main() {
  layout = lay_out(Request {
    length: 20_000,
    item_width: 100,
    gaps: Limits { min: 900, max: 2_400 },
    start_gap: Limits { min: 0, max: 0 },
    end_gap: Limits { min: 0, max: 0 },
    openings: [Opening { width: 3_000, from: 6_000, to: 12_000 }],
  })

  gate = layout.openings[0]
  Console.print("Posts: {layout.positions}")
  Console.print("Gate: {layout.gaps[gate.gap_index]} from {gate.start}")
}
```

```text
Posts: [0, 2400, 4800, 7200, 10300, 12700, 15100, 17500, 19900]
Gate: 3000 from 7300
```

## A request
A `Request` needs a `length`, an `item_width` and `gaps`, and you can leave out the rest.

| Field | Meaning |
|-|-|
| `length` | This is the length of the whole run. |
| `item_width` | Every item is this wide. It may be 0, for marks or to work center to center. |
| `gaps` | These are the limits on the clear space between items. |
| `shape` | A run is `:open` unless you say `:closed`, for one that comes back to its start. |
| `start_gap`, `end_gap` | These are the limits at an open run's ends. Each is the same as `gaps` if you leave it out. |
| `required` | Each of these positions must have an item. |
| `forbidden` | No item may touch these stretches, even at an edge. On a closed run, one whose `from` is above its `to` passes over the starting point. |
| `count` | This sets the number of items. Leave it out to get the fewest. |
| `is_symmetric` | This mirrors the layout about an open run's middle, or a closed run's starting point. |
| `standard_gap` | As many gaps as possible are made exactly this size, without adding an item. |
| `openings` | Each is a gap of an exact `width` between two items, wholly within its range, `from` to `to`. A longer range lets it slide to where the layout is best. The limits on gaps don't apply to openings, and their ranges may share only an edge. On a closed run, a range whose `from` is above its `to` passes over the starting point. |

A position is the distance from the starting point to an item's **near edge**, and not to its center. Use `Distance.of(n)` to check a number that comes from outside. NOTES.md has the finer rules.

## The answer
A `Layout` has the `positions` in order, and the `gaps`. An open run has a gap before each item and one after the last, and a closed run has one after each item. Of all the layouts with that count, and with the most standard gaps if you set one, it has the least sum of squared gaps. Openings count toward neither.

The `gaps` include the openings. `openings` has a `Placement` for each, in the order that you listed them: the `start` of its clear space, and its `gap_index` in `gaps`, counting from 0. On a closed run, `start` is below the length.

## When there's no layout
`lay_out` fails with a `Problem`, which prints as a sentence. If your request has a mistake, such as a minimum above its maximum, the problem names that. Otherwise it's the first of these that applies:

1. `:required_is_forbidden` means that a required item would touch a forbidden stretch.
2. `:opening_has_no_place` means that an opening and its posts can't go anywhere in its range.
3. `:stretch_too_wide` means that no gap could cross a stretch.
4. `:stretch_blocks_end` means that the gap at one end of an open run can't clear a stretch there.
5. `:nothing_fits` means that there's no layout, and no one thing is named as the cause.

### A stretch that's too wide
Crossing a stretch takes a gap of its length plus 2. If that's more than `gaps.max`, the problem gives the stretch as you listed it, and the gap that it needs:

```stet
import local/spacing { Limits, Request, Stretch, lay_out }

fn main() {
  fence = Request {
    length: 20_000,
    item_width: 100,
    gaps: Limits { min: 900, max: 2_400 },
    forbidden: [Stretch { from: 8_000, to: 11_000 }],  // A pond
  }

  layout = lay_out(fence) catch :stretch_too_wide(pond, gap) {
    Console.print("{pond.from} to {pond.to} needs {gap}")
    return
  }

  Console.print("Posts: {layout.positions}")
}
```

```text
8000 to 11000 needs 3002
```

A stretch isn't too wide if an opening or an end gap could hold it, or if it's wholly past an open run's end. Nor is it too wide if no item fits between it and an end of an open run, since then it can't be crossed.

### A stretch that blocks an end
A stretch blocks an end of an open run if an item only fits on its other side, and the gap at that end can't hold it. That's so however short the stretch is. The problem gives the stretch as you listed it, the `End` that it blocks (`:start` or `:end`), and the smallest gap at that end that clears it:

```stet
import local/spacing { Limits, Request, Stretch, lay_out }

fn main() {
  fence = Request {
    length: 20_000,
    item_width: 100,
    gaps: Limits { min: 900, max: 2_400 },
    end_gap: Limits { min: 0, max: 0 },
    forbidden: [Stretch { from: 19_000, to: 30_000 }],  // A lake
  }

  layout = lay_out(fence) catch :stretch_blocks_end(lake, which_end, gap) {
    Console.print("{lake.from} to {lake.to} needs {gap} at the {which_end}")
    return
  }

  Console.print("Posts: {layout.positions}")
}
```

```text
19000 to 30000 needs 1001 at the end
```

### Reading those two reasons
**A gap that's given with a refusal is the least that could do.** It only gets past that one stretch. Other rules, such as the count, the symmetry or another stretch, may call for more, or leave no layout at all.

If several stretches qualify for a reason, you get the one with the lowest `from`, and then the lowest `to`. On an open run, a stretch with no room for an item on either side is named by neither reason. Stretches that only block the way together, or with their mirror images, get `:nothing_fits`.

## What's proved, checked and tested
The rules are written out in engine/rules.stet, and the claims are on `lay_out`.

These are **proved** for every request:
- The call ends, with a layout or a `Problem`. It doesn't overflow or panic.
- Every required position is used, no item touches a forbidden stretch or overlaps another, and the count and the symmetry are as you asked.
- Every opening is a gap of its own between two items, exactly as wide as you asked, inside its range, and where the answer says it is. In a symmetric layout, its mirror image is itself or another that you listed.
- Every other gap is within its limits.
- The gaps are the real distances between the positions, and gaps plus items equal the run's length.
- A request with a mistake is always refused.
- A request with a stretch that's too wide, or that blocks an end, is always refused. That stretch leaves no layout by itself, with any count and wherever the openings go.
- On an open run, the gap that's given with such a stretch leaves the items beside it on the run and clear of it, and no smaller gap does.
- A refusal gives the first reason that applies, in the order above. A mistake that's named is one that your request really has. A required item that's named does touch the stretch that's given with it, and an opening that's named has no place.
- A stretch that's named is one that you listed, and it's too wide or blocks the end that's given. If several qualify for the same reason, it's the one with the lowest `from` and then the lowest `to`, whatever your list's order. The gap for one that's too wide is its length plus 2.

These are **proved** for a request with no openings, and **only tested** for one that has some:
- A request without mistakes gets a layout if it has one at all, so `:nothing_fits` is true.
- No layout has fewer items than the one that you get, unless you set the count.
- No layout with that count has more standard gaps, and none with as many has a smaller sum of squared gaps.

The proofs have these limits:
- They take the spec to mean what this page and NOTES.md say, such as that sharing an edge is touching.
- They set no limit on time or memory, so a call can still run out of either. Some long runs take a minute and several gigabytes (see Speed). They also assume enough stack for one recursion, which halves a list at each level.
- They start from a `Request`. Building one with a number that isn't a `Distance` panics in your own code.

The finished layout is also **checked on every call,** by measuring it against the rules once more. That check is proved to pass.

These are **only tested:**
- Generated requests test which of several equally good layouts you get. That covers how regularly the spare units are spread, where the gaps that aren't standard go, how a closed run is turned, where an opening goes if several places are as good, and that the order of your lists doesn't change the layout.
- Examples test the wording of each `Problem`.
- The program in benchmark/ tests time and memory. It lays out over a hundred fences, with all kinds of end gaps and standard gaps, and allows each 5 s and 500 MB. It times 13 more long runs with no limit, and leaves out nearly all of those that are still slow (see Speed).

If a request has several mistakes, several required items that are forbidden, or several openings with no place, the one that's named can depend on the order of your lists.

As a check on engine/rules.stet itself, the tests also compare small runs with a model that tries every layout, and longer ones, symmetric or not, with models that work unit by unit. Those models try every place for the openings too, and they're what tests that a layout with openings is the best, and that none was missed.

To check all of this yourself, run `stet prove` and then `stet test --scripts` in this package's folder.

## Speed
Time and memory depend on the number of items and obstacles, and usually little on the unit. These fences are in millimeters, with items of 100 and gaps of 1,200 to 2,400. They have an obstacle somewhere in each 50 m, except where it says otherwise:

| Job | Items | Time | Memory |
|-|-:|-:|-:|
| 100 km, open | 40,000 | 0.4 s | 22 MB |
| The same, with 500 openings that each slide 20 m | 40,000 | 0.5 s | 32 MB |
| 2 km, open, with 10 such openings | 800 | 0.01 s | 14 MB |
| The same, with a set count and a standard gap | 1,000 to 1,500 | 0.03 s | 14 MB |
| 40 km, closed, with one required position | 16,000 | 0.2 s | 14 MB |
| 4 km, with a set count | 2,000 | 0.06 s | 14 MB |
| 4 km, open or closed, with a set count and a standard gap | 2,000 | 0.05 s | 14 MB |
| 16 km, with a set count, a standard gap and no obstacles | 8,000 | 0.1 s | 14 MB |
| 100 km, with end gaps of 0 to 3,000, a standard gap of 2,000 and no obstacles | 40,000 | 0.1 s | 14 MB |
| 100 km, with a standard gap of 2,398 and no obstacles, with or without a required position | 40,000 | 0.5 s | 56 MB |

### What's still slow
A search is usually quick if the obstacles make the best layout no worse than it would be without them. Otherwise three kinds of request get slow much faster than they get long:
- **A closed run with no required position,** unless it's symmetric, is searched once for each stretch and each opening. If you know where any one item goes, require it. A fixed opening does as well.
- **A set count** can take four times the time and memory for twice the items. With a standard gap, required positions or fixed openings make it far slower still.
- **A standard gap within about 1% of the largest,** on a run of many thousands of items, is slow as far as the last stretch that makes the layout worse. One stretch near the far end can be enough, and then it helps to measure from that end.

| Job | Items | Time | Memory |
|-|-:|-:|-:|
| 10 km, closed, with no required position | 4,000 | 2.5 s | 14 MB |
| 40 km, closed, with no required position | 16,000 | 64 s | 14 MB |
| 600 m, closed, with 300 stretches, a set count and a standard gap | 300 | up to 4 s or more | 14 MB |
| 40 km, with a set count | 20,000 | 4 s | 0.3 GB |
| A count of 4,000 on 8,000,100, with a stretch of 100 every 1,000 | 4,000 | 0.5 to 0.9 s | 34 to 64 MB |
| 1 km, with a set count, a standard gap, 5 required positions and no obstacles | 600 | up to 6 s or more | 0.3 GB |
| 2 km, with those and 10 sliding openings, and the usual obstacles | 1,000 | 5 to 18 s | 0.3 to 1 GB |
| 100 km, with a standard gap of 2,398 | 40,000 | 4 s | 0.3 GB |
| The same, with just a stretch of 500 every 50,000 from 10,700 on | 40,000 | 37 s | 2.5 GB |
| The same, with just a stretch of 500 that's 10 m from the far end | 40,000 | 39 s | 2.7 GB |
| That run, with a standard gap of 2,399 | 40,000 | 63 s | 5.2 GB |
| 100 km, with a standard gap of 2,398, no obstacles, a required position and a count one above the fewest | 40,000 | 37 s | 2.6 GB |

Nothing is refused for its size. If requests come from strangers, bound the number of items (`count`, or about one for each `item_width + gaps.max` of the length) and the three lists, and give the call limits on time and memory too.
