# Notes

## Open questions about the spec
- **Does an item touch a forbidden stretch if they only share an edge?** We say yes, as the safer reading, so at least one unit is left between them. The other reading would sometimes save an item.
- **What is "as evenly as possible"?** We take it to mean the least sum of squared gaps, among the layouts that have the chosen count. Fewer items always win over more even gaps.
- **What is "favoring a standard spacing"?** We make as many gaps as possible exactly the standard, as with ready-made fence panels, and then make the rest even. It never adds an item.
- **Which point of an item does a position name?** Its near edge, since the center of an item of odd width isn't at a whole unit.
- **What is a closed run symmetric about?** The line through its starting point. No other axis is tried.

## Rules that must always hold
1. There's an item at every position that I required.
2. No item touches a stretch that I forbade.
3. Every gap is within my limits.
4. The gaps and the items add up to my run's length exactly, and the gaps are the ones I'd measure between the positions.
5. I get the count and the symmetry that I asked for. If I set no count, no layout has fewer items.
6. I'm only told that nothing fits when nothing does.
7. No layout with that count is more even, or has more standard gaps if I asked for those.
