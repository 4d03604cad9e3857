# Notes

## Open questions about the spec
There are none.

## Rules that must always hold
1. There's an item at every position that I required.
2. No item touches a stretch that I forbade.
3. Every opening that I list is a gap of its own, exactly as wide as I asked, inside its range, and where the answer says it is.
4. Every other gap is within my limits.
5. The gaps and the items add up to my run's length exactly, and the gaps are the ones I'd measure between the positions.
6. I get the count and the symmetry that I asked for. If I set no count, no layout has fewer items, wherever the openings could go.
7. I'm only refused when there's no layout, or I made a mistake.
8. No layout with that count is more even, or has more standard gaps if I asked for those, wherever the openings could go.
9. The reason that I'm given for a refusal is true. A stretch that's named as too wide or as blocking an end is one that I listed, whatever my list's order, and the gap that's given with it is exactly the least that gets past it.

## Other rules that a user would notice
These are the ones that neither SPEC.md nor README.md gives.

### Layouts
- An open run that's no longer than its end gaps allow gets no items, and its one gap has to meet both ends' limits. A closed run always has an item, which may lie across the starting point.
- The end gaps count toward evenness and the standard like any other, so they come as near to the other gaps as their limits allow.
- Two items never share a position, even if they have no width and a gap may be 0.
- Required positions and forbidden stretches may repeat or overlap, and a repeat doesn't change the layout. On an open run, a stretch may go past the end.
- Symmetry is exact, and no other axis is tried. The mirror image of a required position is used too, and that of a forbidden stretch is kept clear. So it can take another item, or leave no layout, as when the middle isn't at a whole unit, or an item with a width is required at 0 on a closed run.
- Where a distance doesn't divide exactly, the spare units are spread evenly among the gaps between items. If that would hit an obstacle, an item is put up against it, moving no further than it has to. Each side of such an item, of a required item or of an opening is spread by itself, and so is each half of a symmetric layout.
- If several layouts are equally good, the same request always gets the same one. Gaps that aren't standard tend to come last. A closed run with no openings that's free to turn has an item at its starting point if that's as good, and otherwise just after a stretch.

### Openings
- The items beside an opening are its *posts*. They're in the count, may be required ones, may lie outside its range, and keep clear of forbidden stretches. Two openings may share one, and a closed run's only item may be both posts of an opening.
- An opening may reach the edges of its range. A forbidden stretch may lie inside it, and a required item may not.
- In a symmetric layout, an opening never faces an ordinary gap, even one of the same width.

### Refusals
- These are mistakes in a request:
  - limits whose minimum is above their maximum, or a standard gap outside `gaps`
  - a required item that's off the run
  - on an open run, a reversed stretch or range
  - on a closed run, end limits or a stretch past its length
  - an opening with a width of 0, or whose range is shorter than that width or goes past the run's length. The refusal names the opening.
  - two ranges that share more than an edge, as when an opening is listed twice. The refusal names both.
- An opening has *no place* if, everywhere in its range, a post would be off the run or touch a forbidden stretch, or a required position would lie strictly between its posts' positions.
- Mirror images never count toward naming a required item, an opening or a stretch. Each stretch is also judged without the count and the required positions.
- An opening or an end gap only *holds* a stretch within its own range or maximum, and with the items beside it on the run. The one gap of a run with no items can hold one too.
- On a closed run, a stretch that passes over the starting point is measured that way around. One that leaves no room for any item is still too wide, though the gap that's given with it can't help.
