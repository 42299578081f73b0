# Notes

## Open questions
SPEC.md leaves these open. Each has the answer that the program goes by until the owner gives another.
- **What is a tolerance?** An amount in the metric's own unit, and not a percentage. A metric fails when the test shows that the canary is worse than the baseline by more than that amount.
- **Where do pass, marginal and fail begin?** A plan may say. By default a score of 95 passes, 75 is marginal, and the level of the family of tests is 0.05.
- **What about a metric with too few samples ever to fail?** The upload is refused, since the metric would pass however bad the canary was.
- **Who may do what in a team?** There are no roles. Any member may add or remove members and keys, and delete analyses or the team.

## Rules that must always hold
1. A critical metric that fails makes the verdict fail, whatever the score.
2. The score lies between 0 and 100, and is the passing metrics' share of the weight.
3. Holm-adjusted p-values never exceed one, and never decrease in the order the metrics were tested.
4. Tied samples share the average of their ranks, and each metric's doubled ranks add up to exactly n(n+1).
5. An analysis that was accepted gets its verdict, even after a crash, and that verdict never changes.
6. Nobody outside a team sees or changes its analyses.
7. One team's backlog doesn't hold up another team's analysis.
