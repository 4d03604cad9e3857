# Reviews

## 2027-01-09, at 245645d
I found no wrong layout, false refusal or panic. There are two bugs, both of time and memory. Times
are from a caller built with `stet build`, and varied by up to half between runs.

### Bug 1: a 500-post fence takes a minute and 3.7 GB if its start gap may be small
```stet
Request {
  length: 1_000_000,
  item_width: 100,
  gaps: Limits { min: 1_200, max: 2_400 },
  start_gap: Limits { min: 0, max: 2_400 },
  end_gap: Limits { min: 0, max: 0 },
  forbidden: [Stretch { from: 10_700, to: 11_200 }],
  count: 500,
  standard_gap: 2_350,
}
```

**Right:** an answer in a second or two. README.md gives "0.1 to 2 s" for 1 km and 500 items with a
set count and a standard gap. The same fence measured from its other end (swap the end limits, and
forbid 988,800 to 989,300) gets an equally good layout in 0.04 s and 14 MB.

**Seen:** a layout after 53 s and 3.7 GB. With one change at a time:

| Change | Time | Memory |
|-|-:|-:|
| The start gap is exactly 450, which is what it chooses | 0.04 s | 14 MB |
| Both end gaps are left out | 0.04 s | 14 MB |
| Both end gaps are 0 to 600 | 19 s | 2.8 GB |
| No stretch | 7 s | 0.7 GB |
| An opening of 3,000 within 2,000 to 25,000, in place of the stretch | 55 s | 3.1 GB |
| A stretch every 50 m, as in README.md's table | stopped at 55 s | over 6 GB |
| A count of 600 | stopped at 72 s | over 6 GB |
| Every distance is in cm, and not mm | 5 s | 0.7 GB |

### Bug 2: a plain open run takes gigabytes if its end gaps may be above `gaps.max`
```stet
Request {
  length: 40_000_000,
  item_width: 100,
  gaps: Limits { min: 1_200, max: 2_400 },
  start_gap: Limits { min: 0, max: 3_000 },
  end_gap: Limits { min: 0, max: 3_000 },
  standard_gap: 2_000,
  openings: [Opening { width: 3_600, from: 0, to: 40_000_000 }],
}
```

**Right:** an answer in about a second. It's open and sets no count, so it's neither of the two kinds
that README.md calls slow. With end gaps of 0 to 2,400 it takes 0.2 s and 16 MB, and with both
exactly 2,850, which is what it chooses, 0.4 s and 19 MB.

**Seen:** a layout after 82 s and 5.6 GB. It needs neither the opening nor the standard gap, and the
unit matters, though README.md says "hardly at all". None of these has an opening:

| Run | In mm | In a finer unit |
|-|-|-|
| 100 km, otherwise as above | 48 s, 3.2 GB | not tried |
| 10 km, otherwise as above | 4 s, 0.3 GB | 30 s, 2.9 GB in tenths of a mm |
| 20 km, no standard gap, end gaps of 0 to 5 m | 0.6 s, 0.1 GB | 32 s, 3.3 GB in µm |

### For the owner to decide
These follow NOTES.md, but could mislead a user. The run is the ticket's: 20000 long, items of 100,
gaps of 900 to 2400, and flush ends.
- **The gap that's named may not help.** With 19000 to 30000 forbidden, that stretch "needs a gap of
  11002". Allow that gap, and the answer is "nothing fits", since the end post is still in it.
- **A gate that can slide hides every pond that it could hold.** With 3000 to 6000 and 12000 to 15000
  forbidden, and one opening of 3600 within 0 to 20000, the answer is just "nothing fits".
- **A symmetric ring can't have an item at 0 if items have a width.** A closed run of 1200, with items
  of 10, gaps of 50 to 200 and 0 required, gets "nothing fits", with no hint to center that item.
- **No request is refused for its size,** and the bounds that README.md advises for strangers (items,
  lists and time) set none on memory. Bug 1 has only 500 items and one stretch.

### What I tried
- 1.6 million requests with openings and 100,000 without, built around a known layout, against a
  unit-by-unit model of my own. They were open and closed, symmetric or not, with up to 6 openings.
  The count, the standard gaps, the sum of squares and whether anything fits always agreed.
- Those with openings again, with their lists shuffled and their stretches and required positions
  repeated. Nothing moved.
- 15,000 of that kind scaled up to about 10^15. Each still fitted, and was at least as good.
- Each of the ticket's six cases, and stretches, ranges and counts at their limits.
- 150,000 timed requests of up to 3,000 items, and then changing one argument of the slowest.
- I read how spare units are spread, and its tests, but didn't try it further.

## 2027-01-09, at e212d53
This one looked where the review above didn't. I found no wrong layout, wrong reason or panic. There's
one more bug of time and memory. The code hasn't changed, so bugs 1 and 2 are still open.

### Bug 3: an empty run takes gigabytes if the standard gap is just under `gaps.max`
```stet
Request {
  length: 100_000_200,
  item_width: 100,
  gaps: Limits { min: 1_200, max: 2_400 },
  start_gap: Limits { min: 0, max: 0 },
  end_gap: Limits { min: 0, max: 0 },
  standard_gap: 2_398,
}
```

**Right:** an answer in under a second. README.md gives 0.7 s for 100 km and 40,000 items, and this
is neither of the two kinds that it calls slow. It has no set count, as bug 1 has, and no end gap
that may be above `gaps.max`, as bug 2 has.

**Seen:** a layout after 47 s and 6.3 GB. With one change at a time:

| Change | Time | Memory |
|-|-:|-:|
| The standard gap is 2,400, or is left out | 0.1 s or less | 18 MB |
| It's 2,300 | 1.3 s | 0.1 GB |
| It's 2,390 | 9 s | 0.8 GB |
| It's 2,399 | stopped at 41 s | over 6.8 GB |
| The run is 200 shorter | 2 s | 0.2 GB |
| The run is 20,000,200 long | 7 s | 1.1 GB |
| Both end gaps are left out | 40 s | 3.2 GB |
| A stretch of 500 every 50 m | 35 s | 3.2 GB |

Shorter runs with gates show it too. Each has the same items and minimum gap:
- 40 km with flush ends, 8 ft panels (2,438), a largest gap of 2,440 and an opening of 3,600 that may
  go anywhere takes 18 s and 1.5 GB.
- A closed run of 5,000,200, with an opening of 3,600 within each 500,000, has only 1,996 items and
  takes 23 s. With a standard gap of 2,400 in place of 2,398, it takes 0.2 s.

### For the owner to decide
These follow README.md and NOTES.md, but could hurt a user. Items are 100 wide and gaps are 900 to
2400, unless it says otherwise.
- **A standard gap may not be used at all, with no warning.** A run of 20000 with flush ends and a
  standard of 1800 gets eight gaps of 2387 or 2388. With a count of 12, nine of its eleven are 1800.
- **End gaps can take the standard from the gaps between items.** A run of 6000 with a standard of
  2400 gets 2400, 1000, 2400. So the only panel has to be cut, though 2400, 2400, 1000 is as good.
- **A symmetric layout with one gate off center gets only "nothing fits".** Try an opening of 1000
  within 2000 to 6000, on 20000 with flush ends. Nothing says that its twin has to be listed.
- **A set count with many obstacles is far slower than README.md's table suggests.** Take 8,000,100
  with flush ends, gaps of 1,200 to 2,400 and a count of 4,000. With stretches of 100 from 500 on, it
  takes 6 s if they're every 50 m, and 53 s and 4.7 GB if they're every meter.
- **Two obstacles can move an item further than it has to go.** Take a closed run of 269, with 35
  items of 1, gaps of 2 to 8, and 55 to 55 and 107 to 108 forbidden. It starts with eight gaps of 7
  in a row, which leaves an item 3 from its even place. Another order of its gaps keeps all within 1.

### What I tried
- 600,000 unshaped requests of up to 13 units, against a model of my own that tries every set of
  positions. 62,000 had a layout, and the count and the score agreed. The rest got the reason that
  NOTES.md gives, with the same opening, or the same stretch and gap.
- The spare units of 180,000 requests with up to 5 stretches and no openings. They were regular
  wherever an even row was clear, and otherwise between the items that were against a stretch.
- Over 1,500 timed requests of 300 to 16,000 items, with dense or regular obstacles, many required
  positions and many sliding openings. Then I changed one argument of the slowest.
- Refusing a pond among 20,000 stretches, and spreading 935,000 rivets around 8,000. Each took about
  a second or less.
- README.md's three examples, from a new program made with `stet add`, and the demo. The examples
  print what README.md says.
