# Notes

## Open questions about the spec
- **Is a stretch too wide if it leaves no room for an item anywhere on a closed run?** We say yes, since the rule on stretches that can't be crossed was given for open runs. The gap that's given with it can't help, as no item fits whatever gap is allowed.

## Rules that must always hold
1. There's an item at every position that I required.
2. No item touches a stretch that I forbade.
3. Every opening that I list is a gap of its own, exactly as wide as I asked, inside its range, and where the answer says it is.
4. Every other gap is within my limits.
5. The gaps and the items add up to my run's length exactly, and the gaps are the ones I'd measure between the positions.
6. I get the count and the symmetry that I asked for. If I set no count, no layout has fewer items, wherever the openings could go.
7. I'm only refused when there's no layout, or I made a mistake.
8. No layout with that count is more even, or has more standard gaps if I asked for those, wherever the openings could go.
9. The reason that I'm given for a refusal is true.
10. A stretch that's named as too wide is one that I listed, and the order of my list doesn't change which.
11. The gap that's given with it is its length plus 2, exactly.
12. A stretch that's named as blocking an end is one that I listed, whatever my list's order. No smaller gap at that end clears it, and the one that's given does.

## Other rules that a user would notice
- An item touches a forbidden stretch even if they only share an edge, so at least one unit is left between them.
- "As evenly as possible" means the least sum of squared gaps, among the layouts that have the chosen count. Fewer items always win over more even gaps.
- "Favoring a standard spacing" makes as many gaps as possible exactly the standard, and then makes the rest even. It never adds an item.
- A position names an item's near edge.
- A closed run is symmetric about the line through its starting point, and no other axis is tried. So a symmetric ring with an item required at 0 usually has no layout if items have a width.
- No request is refused for its size.
- An open run that's no longer than its end gaps allow gets no items, and its one gap has to meet both ends' limits. A closed run always has an item.
- The end gaps count toward evenness and the standard like any other, so they come as near to the other gaps as their limits allow.
- Two items never share a position, even if they have no width and a gap may be 0.
- On a closed run, an item may lie across the starting point.
- Required positions and forbidden stretches may be in any order, and may repeat or overlap. Neither their order nor a repeat changes the layout. On an open run, a stretch may go past the end.
- In a symmetric layout, the mirror image of a required position is used too, and that of a forbidden stretch is kept clear.
- Symmetry is exact, so it can take another item, or leave no layout, when the middle isn't at a whole unit.
- These are mistakes: limits whose minimum is above their maximum, a standard gap outside `gaps`, a required item that's off the run, a reversed stretch on an open run, and on a closed run, end limits or a stretch past its length.
- A mistake is reported ahead of any other reason. A required item is only named as forbidden if it touches a stretch itself, and not if just its mirror image does.
- Where a distance doesn't divide exactly, the spare units are spread evenly among the gaps between items. If that would hit an obstacle, an item is put up against it, moving no further than it has to, and each side of that item is spread by itself. So is each side of a required item, and each half of a symmetric layout.
- If several layouts are equally good, the same request always gets the same one. Gaps that aren't standard tend to come last. A closed run with no openings that's free to turn has an item at its starting point if that's as good, and otherwise just after a stretch.

### Openings
- An opening is one gap between neighboring items, its *posts*. It's never an open run's start gap or end gap. The gap limits don't apply to it, and it counts toward neither evenness nor the standard.
- It may reach the edges of its range. On a closed run, a range whose `from` is above its `to` passes over the starting point, and one from 0 to the length doesn't.
- Posts are ordinary items. They're in the count, may be required ones, may lie outside the range, and keep clear of forbidden stretches. Two openings may share one.
- A closed run's only item may be both posts of an opening.
- A forbidden stretch may lie inside an opening. A required item may not.
- In a symmetric layout, an opening's mirror image is itself, or another opening that was listed. None is ever added. That's so even if it's as wide as an ordinary gap may be, so a gate never faces a panel.
- The order of the list moves no item and no opening. Spare units are spread on each side of an opening by itself.
- These are mistakes, and the refusal names the opening: a width of 0, a range shorter than the width, a reversed range on an open run, a range past the run's length, and two ranges that share more than an edge (it names both). So listing an opening twice is a mistake.
- An opening has *no place* if, everywhere in its range, a post would be off the run or touch a forbidden stretch, or a required position would lie strictly between its posts' positions. Mirror images don't count toward that. Such an opening is named instead of saying that nothing fits, but after any mistake or required item that's forbidden.

### Stretches that are too wide, or block an end
- Crossing a stretch takes a gap of its length plus 2. On a closed run, one that passes over the starting point is measured that way around.
- A stretch is *too wide* if that's more than `gaps.max`, unless it's wholly past an open run's end or another kind of gap could hold it. That's an opening within its range, or an end gap within its maximum, with the items beside it on the run. The one gap of a run with no items counts too.
- On an open run, a stretch can't be crossed if no item fits between it and an end, on the run and without touching it. Such a stretch is never too wide.
- It *blocks* that end, however short it is, if an item does fit on its other side and that end's largest gap can't hold it. One with no room on either side is named by neither reason.
- Each stretch is judged by itself, whatever the count, the symmetry, the required positions and the other stretches. Those that only block the way together, or with their mirror images, get "nothing fits".
- If several qualify for the same reason, the one with the lowest `from` is named, and of those the one with the lowest `to`.
- A mistake, a required item that's forbidden and an opening with no place are all reported first. Then comes a stretch that's too wide, and then one that blocks an end.
