# Notes

## Open questions about the spec
- **Are parents and children heirs?** The spec asks for the nearest *collateral* heirs, but its last rule says "living relatives". Here the heirs are collateral only. Living ancestors and descendants are listed apart, under the heirs, so that nobody overlooks them.
- **Is a sibling half-blood when the second parent is unknown?** "Share only one parent" is read as the chart stands, so yes. The explanation says when a birth parent is missing from the chart.
- **Does a step-parent's full adoption cut off the other birth parent too?** The spec makes no exception, so it does. To keep that parent, record them as adopting the child as well.
- **Does a full adoption cut another adoption?** The spec only has it cut the birth family, so every adoption on the chart counts.
- **What if two paths are equally short?** The direct line comes first, then whole blood, then half-blood. So a double cousin is half-blood only if every shortest path is.

## Rules that must always hold
1. The degree between two people is the number of generations up to their nearest common ancestor and down again, and it's the same in both directions.
2. No degree is ever counted through a birth family that a full adoption has cut. A simple adoption keeps both families.
3. A relative is marked half-blood exactly when the two branches of the path share only one parent.
4. The listed heirs are exactly the living collateral relatives at the lowest degree found.
5. Every birth, adoption and path names people who are on the chart, and nobody is their own ancestor.
6. My work is never lost silently: a chart reopens as I left it, and a file that's damaged, or that someone else has changed, is never overwritten.
