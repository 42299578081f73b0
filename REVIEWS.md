# Reviews

## 2027-01-07, at d11426f

Everything here was seen on the built server. Unless it says otherwise, a plan has one critical metric with a weight of 1, bad on `increase`, with a tolerance of 0 and the default thresholds. "1 to 10" means each of those whole numbers.

### Bug: an estimated p-value can be over three times the true one, and let a clear regression pass
It shows where the canary is small, and the baseline has two common values and some stray ones, as a queue's depth or a retry count might. README.md allowed only for a metric that's "very near its limit", and gave a factor of 1.4 from its trials. Each true value below was counted over all splits, in whole numbers.

| | Baseline | Canary | True p-value | Shown | Right verdict | Given |
|-|-|-|-|-|-|-|
| 1 | 1,740 of 0, 1,200 of 1, and 2 to 61 | four of 1, and 100 | 0.000317 | 0.001058 | `fail` | `pass` with 100 |
| 2 | 314 of 1000, 685 of 2000, 1 to 10, 1001 to 1040, and 2001 to 2003 | two of 1000, ten of 2000, 1500 and 2999 | 0.0403 | 0.0669 | `fail` | `pass` with 100 |
| 3 | 798 of 1000, 641 of 2000, 1 to 20, 1001 to 1040, and 2001 to 2010 | two of 1000, and six of 2000 | 0.0716 | 0.0466 | `pass` | `fail` with 0 |

Case 1's plan also has 49 metrics that aren't critical, with ten 5s on each side. The critical metric's true adjusted p-value is 0.0159, under a third of `alpha`, so it should veto the release. It's shown as 0.0529, and nothing in the reply says that it's an estimate.

Of 41,000 random metrics with two to four common values and some strays, 1 in 100 was out by more than a factor of 1.4, and the worst by 3.65.

### For the owner to decide
These follow NOTES.md or README.md, so they aren't counted as bugs, but each can give a verdict that hurts.

1. **Should percentiles leave out glitches?** This is NOTES.md's open question. In each case, the verdict is the opposite without the glitches, which the plan's own range rules out.
   - *The baseline's glitches hide a slow tail.* Take README.md's slow tail without its limit, give it `{"min": 0, "max": 60000}`, and add two of 99999 to the baseline. Its 99th percentile becomes 99999, `worse_count` falls from 10 to 0, and it gets `pass` with 100.
   - *The canary's glitches get it under a limit.* With `{"min": 0}` and `{"at": 50, "limit": 800}`, the baseline is twenty of 900, and the canary is ten of 900 and ten of -1. It gets `pass` with 100, showing a `median` of 900 beside a 50th percentile of -1.
   - *The baseline's glitches fail a healthy canary,* which neither file mentioned. With `{"min": 0}` and `{"at": 50, "tolerance": 5}`, both sides are 1 to 1000, and the baseline also has a hundred of -1. It gets `fail`, with a `p_value` of 0.0436.
   - *One glitch trips a limit.* The metric is bad on `decrease`, with `{"min": 0, "max": 1}` and `{"at": 99, "limit": 0.9}`. The baseline is sixty 1s, and the canary is fifty-nine 1s and a -1. It gets `fail`.
2. **Should a canary that's nearly all glitches be able to pass?** The baseline is 101 to 200. With `{"min": 0}`, a canary of 150 and 999 of -1 gets `pass` with 100 on its one reading. With `{"min": 0, "max": 1000}`, a canary of three of 150 and ninety-seven of 900 fails, but it gets `pass` with 100 if those ninety-seven are 5000. Only `glitches` shows it.
3. **Should a `min` that's read as 0 be refused?** A pipeline might write `{"min": 1e-300}` to mean "above 0". The reply shows that range, but digits past the 18th place are dropped, so 0 stays valid. With a tolerance of 1, a baseline of one 0 and fifty-nine 5s, and a canary of twenty-four of 50 and thirty-six 5s, it gets `pass` with 100. With `{"min": 1e-9}` it fails.
4. **Is it acceptable that one good baseline sample still lets a tolerance hide a burst?** With a tolerance of 0.001, a baseline of one 0 and fifty-nine 1s, and a canary of twenty-four of 500 and thirty-six 1s, it gets `pass` with 100. A range can't help where the 0 is real.
5. **Should `either` catch a canary that moves both ways?** A baseline of fifty of 100 and a canary of twenty-five each of 0 and 200 gets `pass` with 100. Such a metric can't have percentiles to catch it.

### Tried, with nothing else found
- 35,000 random metrics, with ties, tolerances, ranges and percentiles, against a separate model of the counts, medians, percentiles, p-values, Holm's method, score and veto. Only the estimated p-values differed. Another 34,000 of lopsided sizes and shapes all finished, with no panic.
- Bad and odd ranges, weights, thresholds and names, and repeated and unknown fields.
- A million samples with five percentiles and a range, down to 5e-324. The slowest took 0.5 s to upload and 0.8 s to score.
- A stranger, another team's key and the team's own key on a team's routes. Open streams as a member is removed, logs out or deletes their account. Paging, and the limit on keys.
- One `Idempotency-Key` from eight callers at once, with another body, and after its member was removed.
- Four restarts, three of them kills, while 48 of the largest analyses were being scored. All got the same figures as an undisturbed one. Another team's analysis took half a second behind that backlog.
- Deleting that team. The data folder stayed at 63 MB for the 75 seconds that I watched, and was 1.4 MB after a restart. The store may keep removed data for a day (`stet doc STORE.erasing`).

I didn't try an upgrade from an older build, or run slow/full_team.stet.
