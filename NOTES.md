# Notes

## Rules that must always hold
1. A critical metric that fails makes the verdict fail, whatever the score.
2. The score lies between 0 and 100, and is the passing metrics' share of the weight.
3. Holm-adjusted p-values never exceed one, and never decrease in the order the metrics were tested.
4. Tied samples share the average of their ranks, and each metric's doubled ranks add up to exactly n(n+1).
5. An analysis that was accepted gets its verdict, even after a crash, and that verdict never changes. Until then it has a job, and a stored upload for each metric still to be compared.
6. Nobody outside a team sees or changes its analyses, or can tell that one exists.
7. One team's backlog doesn't hold up another team's analysis.
8. `failed_metrics` names exactly the metrics that failed, and `vetoed_by` the critical ones among them.
9. A metric's tolerance never makes a canary sample count as better than the baseline's best, unless it really is better.
10. A canary sample that's worse than a valid baseline sample by no more than the metric's tolerance never counts as worse than it in the rank-sum test. One that's within an entry's tolerance of the baseline's best is never in its `worse_count`.
11. Where p-values are exact, rounding never lets a metric pass. A metric fails exactly when its shown adjusted p-value is at most `alpha` or it's past a limit.
12. A metric that's past a limit never passes.
13. Making a canary sample worse never raises a percentile entry's p-value, or brings it back within its limit, if the sample is valid before and after.
14. A plan with no percentiles is judged by its rank-sum tests alone.
15. In an accepted upload, glitches change no figure but `glitches`, and no verdict.
16. Each side's `count` and `glitches` add up to the number of samples uploaded.
17. A plan with no range is judged by all of its samples.
18. A team's last member can never leave it, whoever has just deleted their account.

## Other rules
**Glitches**
- A metric's `valid_range` has a `min`, a `max` or both, and `min` can't be over `max`. A null range or end counts as left out.
- A sample that's under `min` or over `max`, before any tolerance, is a glitch. One that's exactly at an end is valid.
- A metric is accepted even if its tolerance is wider than its range, so that it can never fail.
- The rank-sum test, the baseline's best sample, percentiles, each side's `count` and `median`, and the check for too few samples go by the valid samples. The limits on an upload go by all of them.
- If a side has more glitches than valid samples, the upload gets 400, with a `field` such as `metrics[0].canary`. Exactly half is accepted. The baseline is checked first, and both come before that metric's check for too few samples.

**The rank-sum test**
- It's one-sided, and tests the canary, as the tolerance has moved it, against the baseline's valid samples as they were uploaded. For `either`, each direction is tested in its own way, and the smaller p-value is doubled. So a canary that moves both ways at once can pass.
- The baseline's best sample is its lowest valid one for `increase`, and its highest for `decrease`. A canary sample that's already better isn't moved. No tolerance applies to a median.
- Where samples tie, making one canary sample worse can raise the p-value, and turn `fail` into `pass`.
- The p-value is exact, as the share of all splits of the pooled samples that are at least as bad, if the two sides don't overlap or the splits can be counted in about a millisecond. They can with up to ten samples on each side, usually with up to 20, and often with many more that are mostly tied.
- Otherwise it's estimated, in a way that allows for ties. Where one side is small and the other has a few common values and some strays, a true p-value from 0.0001 to 0.1 has to be met within a factor of 1.4. An estimate can differ a lot from a statistics package's normal approximation, which is far from the true chance when one side is small or most samples tie.

**Percentiles**
- A metric has up to five entries, each at a different `at`, from 50 to 100 with up to two decimal places. Each has a `tolerance`, a `limit` or both, and a null counts as left out. A metric that's bad on `either` has none.
- A side's percentile is the valid sample, as uploaded, in place `at` × its `count` / 100, rounded up, from best to worst.
- An entry's tolerance is separate from the metric's, and adds a test. `worse_count` is the number of valid canary samples that are worse than the baseline's percentile by more than it. The p-value is the chance that at least that many would come after the baseline's sample in that place, if all the samples were different and in a random order. It's exact at every size.
- A canary's percentile that's worse than the limit fails the metric, whatever the baseline's is. Exactly at the limit is within it. No tolerance applies, and a limit changes no p-value or order.

**Scoring**
- A metric's p-value is the smallest of its tests' rounded p-values, times the number of its tests, and at most 1. Its weight counts once.
- Samples, glitches included, and limits, tolerances and a range's ends lie within ±1e18. They're compared as decimals, exactly as written up to 15 significant digits, and digits past the 18th decimal place are dropped. So a `min` of 1e-300 is 0.
- P-values are rounded down to 12 places before they're adjusted, unless they're within a float's error of the next place. So 1/60 among three metrics is adjusted to 0.049999999998, and a metric that's over `alpha` by less than 0.0000000002 for each of its tests may fail too. `alpha` is from 0.000001 to 0.5.
- "The order the metrics were tested" is Holm's: smallest p-value first, with ties in the plan's order. A finished analysis lists its metrics that way. A pending one lists those compared so far in the plan's order, with no adjusted p-value yet.
- A weight is from 0 to 1,000,000, with up to four decimal places, and some metric has to have one above 0. A critical metric with no weight still vetoes.
- A plan's metrics have different names. Unless it says otherwise, a score of 95 passes, 75 is marginal, and `alpha` is 0.05.
- A metric with too few samples ever to fail refuses the upload (400), since it would pass however bad the canary was. Each of its tests has to be able to fail it alone: the test's smallest possible p-value, times the metric's number of tests and the number of metrics, is at most `alpha`. A limit doesn't help. At the default `alpha`, ten valid samples on each side are always enough for a metric whose entries have no tolerance.

**Analyses**
- Retrying an upload with the same `Idempotency-Key` gets the first reply, even if that analysis has since been deleted. A key is remembered for a day.
- An `Idempotency-Key` goes by the caller, so a retry with another of the team's keys makes a second analysis. A member who has since been removed from any team gets 409 `already_done` in place of the first reply.
- A metric's samples are deleted once it's compared. Its counts of valid samples and glitches, its medians and its percentiles are kept.
- A pending analysis shows the percentiles of the metrics compared so far, with `past_limit`, but nothing has failed until it finishes.
- Scoring that's interrupted stays `pending`, and is tried again until it finishes.
- An upgrade changes no figure that's been worked out. A pending analysis keeps the p-values of the metrics that were already compared, and the rest go by the new rules, even if its upload would now be refused. A metric from before there were percentiles shows none, and its `p_value` as its `whole_p_value`. One from before there were ranges shows a null `valid_range` and 0 `glitches`.
- Metrics that are compared in quick succession may share one live event. The stream stays open after the verdict, until the watcher closes it or loses access.

**Teams**
- Anyone who can reach the service may sign up and create a team, since it's for one company's own engineers. Someone else's team or analysis gets 404.
- Teams have no roles. Any member may add or remove members and keys, and delete analyses or the team. They may add any account by its id, without asking.
- The last member can't leave (409), but can delete the team. Deleting an account deletes the teams that it was alone in.
- Deleting a team ends everyone's access at once. Its analyses are erased in the background, within seconds.
- When a member leaves a team, the keys that they created for it are revoked. Deleting their account does that a moment after the reply.
- Ten minutes after logging in, creating a key or deleting the account needs the `password` too.

**Limits**
- Limits and turns on the workers go by team, so an account with many teams gets a share for each.
- An upload has at most 200 metrics, 1,000,000 samples and 32 MiB. A name has at most 200 bytes.
- A team has at most 50 analyses pending (429), and 10,000 in all, 1,000 members and 100 keys (409). Nothing is deleted to make room but revoked keys. On a busy server, a deleted analysis counts as pending for a few more seconds.
- At most 100 teams that one account created can exist at a time (409).
