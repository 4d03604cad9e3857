# Notes

## Open questions about the spec
- **Does an item touch a forbidden stretch if they only share an edge?** We say yes, as the safer reading, so at least one unit is left between them. The other reading would sometimes save an item.
- **What is "as evenly as possible"?** We take it to mean the least sum of squared gaps, among the layouts that have the chosen count. Fewer items always win over more even gaps.
- **What is "favoring a standard spacing"?** We make as many gaps as possible exactly the standard, as with ready-made fence panels, and then make the rest even. It never adds an item.
- **Which point of an item does a position name?** Its near edge, since the center of an item of odd width isn't at a whole unit.
- **What is a closed run symmetric about?** The line through its starting point. No other axis is tried. So a symmetric ring with an item required at 0 usually has no layout if items have a width, since that item isn't centered on the line.
- **Should a request that would take minutes or gigabytes be refused?** The spec gives no limit, so we refuse none. README.md's Speed says which those are. The other choice is a limit on the work, which the caller could raise.

## Rules that must always hold
1. There's an item at every position that I required.
2. No item touches a stretch that I forbade.
3. Every gap is within my limits.
4. The gaps and the items add up to my run's length exactly, and the gaps are the ones I'd measure between the positions.
5. I get the count and the symmetry that I asked for. If I set no count, no layout has fewer items.
6. I'm only told that nothing fits when nothing does.
7. No layout with that count is more even, or has more standard gaps if I asked for those.
8. The reason that I'm given for a refusal is true.

## Other rules that a user would notice
- An open run that's no longer than its end gaps allow gets no items, and its one gap has to meet both ends' limits. A closed run always has an item.
- The end gaps count toward evenness and the standard like any other, so they come as near to the other gaps as their limits allow.
- Two items never share a position, even if they have no width and a gap may be 0.
- On a closed run, an item may lie across the starting point.
- Required positions and forbidden stretches may be in any order, and may repeat or overlap. Neither their order nor a repeat changes the layout. On an open run, a stretch may go past the end.
- In a symmetric layout, the mirror image of a required position is used too, and that of a forbidden stretch is kept clear.
- Symmetry is exact, so it can take another item, or leave no layout, when the middle isn't at a whole unit.
- These are mistakes: limits whose minimum is above their maximum, a standard gap outside `gaps`, a required item that's off the run, a reversed stretch on an open run, and on a closed run, end limits or a stretch past its length.
- A mistake is reported ahead of any other reason. A required item is only named as forbidden if it touches a stretch itself, and not if just its mirror image does.
- Where a distance doesn't divide exactly, the spare units are spread evenly among the gaps between items. If that would hit an obstacle, an item is put up against it, moving no further than it has to, and each side of that item is spread by itself. So is each side of a required item, and each half of a symmetric layout.
- If several layouts are equally good, the same request always gets the same one. Gaps that aren't standard tend to come last. A closed run that's free to turn has an item at its starting point if that's as good, and otherwise just after a stretch.
