# Notes

## Rules that must always hold
1. A critical metric that fails makes the verdict fail, whatever the score.
2. The score lies between 0 and 100, and is the passing metrics' share of the weight.
3. Holm-adjusted p-values never exceed one, and never decrease in the order the metrics were tested.
4. Tied samples share the average of their ranks, and each metric's doubled ranks add up to exactly n(n+1).
5. An analysis that was accepted gets its verdict, even after a crash, and that verdict never changes. Until then it has a job, and a stored upload for each metric still to be compared.
6. Nobody outside a team sees or changes its analyses, or can tell that one exists.
7. One team's backlog doesn't hold up another team's analysis.
8. `failed_metrics` names exactly the metrics that failed, and `vetoed_by` the critical ones among them.
9. A tolerance forgives what's within it, but never makes a canary sample count as better than the baseline's best, unless it really is better. So a sample that's within the metric's tolerance of a valid baseline sample never counts as worse than it in the rank-sum test, and one that's within an entry's tolerance of the baseline's best is never in its `worse_count`.
10. A metric fails exactly when its shown adjusted p-value is at most `alpha` or it's past a limit. Where p-values are exact, rounding never lets it pass.
11. Making a canary sample worse never raises a percentile entry's p-value, or brings it back within its limit, if the sample is valid before and after.
12. In an accepted upload, glitches change no verdict, and no figure but `glitches`. That and `count` add up to the number of samples that the side was uploaded with.
13. A team's last member can never leave it, whoever has just deleted their account.

## Other rules
**The rank-sum test**
- It's one-sided, and tests the canary, as the tolerance has moved it, against the baseline's valid samples as they were uploaded. For `either`, each direction is tested in its own way, and the smaller p-value is doubled.
- A tolerance moves each canary sample toward the good side by its whole amount, but stops at the baseline's best valid sample. It also stops at the best of the baseline's values that the sample starts on, passes or lands on, if the baseline has that value more than once. A sample that's already better than the baseline's best isn't moved, and no tolerance applies to a median.
- The p-value is exact, as the share of all splits of the pooled samples that are at least as bad, if the two sides don't overlap or the splits can be counted in about a millisecond. They usually can with up to 20 samples a side, and often with many more that are mostly tied.
- An estimate allows for ties, so it can differ a lot from a statistics package's normal approximation. Where one side is small and the other has a few common values and some strays, it has to be within a factor of 1.4 of a true p-value from 0.0001 to 0.1. Negating the samples and the direction can change it a little.

**Percentiles and ranges**
- Each of a metric's entries has a different `at`, with up to two decimal places.
- A side's percentile is the valid sample, as uploaded, in place `at` × its `count` / 100, rounded up, from best to worst.
- An entry's tolerance is separate from the metric's. Its p-value is the chance that at least `worse_count` canary samples would come after the baseline's sample in that place, if all the samples were different and in a random order. It's exact at every size.
- A percentile that's exactly at its limit is within it, and a sample that's exactly at an end of its range is valid. No tolerance applies to either, and a limit changes no p-value or order.
- A range's `min` can't be over its `max`. A null counts as left out, for a range, either of its ends, and an entry's tolerance or limit.

**Scoring**
- Samples, glitches included, and limits, tolerances and a range's ends lie within ±1e18. They're compared as decimals, exactly as written up to 15 significant digits.
- Each test's p-value is rounded down to 12 places before it's combined or adjusted, unless it's within a float's error of the next place. So 1/60 among three metrics is adjusted to 0.049999999998, and a metric that's over `alpha` by less than 0.0000000002 for each of its tests may fail too. A metric's p-value is at most 1, and `alpha` is from 0.000001 to 0.5.
- "The order the metrics were tested" is Holm's: smallest p-value first, with ties in the plan's order. A finished analysis lists its metrics that way. A pending one lists those compared so far in the plan's order, with no adjusted p-value yet.
- A weight is from 0 to 1,000,000, with up to four decimal places, and counts once however many tests its metric has. A critical metric with no weight still vetoes.

**Refusing an upload**
- A metric has too few samples unless each of its tests could fail it alone: the test's smallest possible p-value, times the metric's number of tests and the number of metrics, is at most `alpha`. A limit doesn't help.
- Once each field has been read, a plan's first fault gives the refusal. Having no weight comes first, and then having too many samples. Then each metric is checked in turn, for a repeated name, its percentiles, its baseline's glitches, its canary's glitches and too few samples.

**Analyses**
- Retrying an upload with the same `Idempotency-Key` gets the first reply, even if that analysis has since been deleted. A key is remembered for a day, and sending it with another plan gets 409 `key_reused`.
- An `Idempotency-Key` goes by the caller, so a retry with another of the team's keys makes a second analysis. A member who has since been removed from any team gets 409 `already_done` in place of the first reply.
- A metric's samples are deleted once it's compared. Its counts of valid samples and glitches, its medians and its percentiles are kept.
- A pending analysis shows the percentiles of the metrics compared so far, with `past_limit`, but nothing has failed until it finishes.
- Scoring that's interrupted stays `pending`, and is tried again until it finishes.
- An upgrade changes no figure that's been worked out. A pending analysis keeps the p-values of the metrics that were already compared, and the rest go by the new rules, even if its upload would now be refused. A metric from before there were percentiles shows none, and its `p_value` as its `whole_p_value`. One from before there were ranges shows a null `valid_range` and 0 `glitches`.
- Metrics that are compared in quick succession may share one live event. The stream stays open after the verdict, until the watcher closes it or loses access.

**Teams**
- Someone else's team or analysis gets 404.
- Teams have no roles. Any member may add or remove members and keys, and delete analyses or the team. They may add any account by its id, without asking.
- The last member gets 409 on trying to leave, but can delete the team. Deleting an account deletes the teams that it was alone in.
- Deleting a team ends everyone's access at once, and its analyses are removed in the background, within seconds. Its data can stay in the store's files for a day, as can anything else that's deleted.
- When a member leaves a team, the keys that they created for it are revoked. Deleting their account does that a moment after the reply.
- Ten minutes after logging in, creating a key or deleting the account needs the `password` too.

**Limits**
- An upload has at most 200 metrics, 1,000,000 samples with its glitches, and 32 MiB. A name has at most 200 bytes.
- A team has at most 50 analyses pending (429). On a busy server, a deleted one counts as pending for a few more seconds.
- A team's 10,001st analysis, 1,001st member or 101st key gets 409, as does an account's 101st team. Nothing is deleted to make room but revoked keys.
