# Notes

## Open questions about the spec
- **Is the corner limit for each polygon, or for the whole advisory?** The spec speaks of "a few
  coordinates per advisory", but its rule limits polygons. The limit is for each polygon, and each
  separate patch of marked cells gets its own. So scattered marks can make a long advisory.
- **Who is warned in a cell that an edge cuts through?** Everyone in it if its centre is inside a
  polygon or on its edge, and otherwise nobody, as in the usual zonal statistics.
- **What if the old outline fails a check too?** Nothing is published, since it could leave someone
  out. If only the old one fails, the new one is published.

## Rules that must always hold
1. Nobody in danger is left out: every marked cell lies wholly inside a published polygon.
2. No published polygon crosses or touches itself.
3. No published polygon has more corners than the limit.
4. We never warn more people needlessly than the old module would have.
5. If the new outline fails a check, the old one goes out in its place.
6. The counts are honest: each person who is warned outside the marked cells counts once.
7. A large bay stays outside the warning, if the limit leaves corners for it.
