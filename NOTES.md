# Notes

## Open questions about the spec
- **Who is "the other batter"?** We flag a delivery whose striker a correction has changed, if its
  prose names anyone who was or now is at the crease, apart from the new striker. Prose that names
  only the new striker is taken to be right. Without a correction, nothing is flagged.
- **What number does a wide or a no-ball carry?** It carries the number of the ball that's still to
  be bowled, as in most published commentary: 0.2, 0.3 (wide), 0.3. The count of overs stays at 0.2.
- **Is "Two slips are in" a delivery?** Yes, since it starts with an outcome. The label shows this as
  it's typed, and `Note:` in front makes it prose.
- **What kind of match is it?** The spec doesn't say, so there's no limit on overs or innings, and no
  free hit, target or result.

## Rules that must always hold
1. The total is the batters' runs plus the extras.
2. A wide or a no-ball never advances the ball count, and six other balls make an over.
3. The right batter is on strike: they swap after odd runs, the bowling changes ends after each
   over, and nobody bats on after being out.
4. After I fix an earlier ball, every label and the scorecard are as if I'd typed it right at first.
5. If my fix changes who faced a later ball, prose that names the other batter is flagged.
6. The editor never rewrites my prose.
7. What I've typed isn't lost, and a file that isn't commentary is never saved over.
