# Reviews

## 2027-01-07, at d11426f

Everything here was seen on the built server. Unless it says otherwise, a plan has one critical metric with a weight of 1, bad on `increase`, with a tolerance of 0 and the default thresholds. "1 to 10" means each of those whole numbers.

### Bug: an estimated p-value can be over three times the true one, and let a clear regression pass
It shows where the canary is small, and the baseline has two common values and some stray ones, as a queue's depth or a retry count might. README.md allowed only for a metric that's "very near its limit", and gave a factor of 1.4 from its trials. Each true value below was counted over all splits, in whole numbers.

| | Baseline | Canary | True p-value | Shown | Right verdict | Given |
|-|-|-|-|-|-|-|
| 1 | 1,740 of 0, 1,200 of 1, and 2 to 61 | four of 1, and 100 | 0.000317 | 0.001058 | `fail` | `pass` with 100 |
| 2 | 314 of 1000, 685 of 2000, 1 to 10, 1001 to 1040, and 2001 to 2003 | two of 1000, ten of 2000, 1500 and 2999 | 0.0403 | 0.0669 | `fail` | `pass` with 100 |
| 3 | 798 of 1000, 641 of 2000, 1 to 20, 1001 to 1040, and 2001 to 2010 | two of 1000, and six of 2000 | 0.0716 | 0.0466 | `pass` | `fail` with 0 |

Case 1's plan also has 49 metrics that aren't critical, with ten 5s on each side. The critical metric's true adjusted p-value is 0.0159, under a third of `alpha`, so it should veto the release. It's shown as 0.0529, and nothing in the reply says that it's an estimate.

Of 41,000 random metrics with two to four common values and some strays, 1 in 100 was out by more than a factor of 1.4, and the worst by 3.65.

### For the owner to decide
These follow NOTES.md or README.md, so they aren't counted as bugs, but each can give a verdict that hurts.

1. **Should percentiles leave out glitches?** This is NOTES.md's open question. In each case, the verdict is the opposite without the glitches, which the plan's own range rules out.
   - *The baseline's glitches hide a slow tail.* Take README.md's slow tail without its limit, give it `{"min": 0, "max": 60000}`, and add two of 99999 to the baseline. Its 99th percentile becomes 99999, `worse_count` falls from 10 to 0, and it gets `pass` with 100.
   - *The canary's glitches get it under a limit.* With `{"min": 0}` and `{"at": 50, "limit": 800}`, the baseline is twenty of 900, and the canary is ten of 900 and ten of -1. It gets `pass` with 100, showing a `median` of 900 beside a 50th percentile of -1.
   - *The baseline's glitches fail a healthy canary,* which neither file mentioned. With `{"min": 0}` and `{"at": 50, "tolerance": 5}`, both sides are 1 to 1000, and the baseline also has a hundred of -1. It gets `fail`, with a `p_value` of 0.0436.
   - *One glitch trips a limit.* The metric is bad on `decrease`, with `{"min": 0, "max": 1}` and `{"at": 99, "limit": 0.9}`. The baseline is sixty 1s, and the canary is fifty-nine 1s and a -1. It gets `fail`.
2. **Should a canary that's nearly all glitches be able to pass?** The baseline is 101 to 200. With `{"min": 0}`, a canary of 150 and 999 of -1 gets `pass` with 100 on its one reading. With `{"min": 0, "max": 1000}`, a canary of three of 150 and ninety-seven of 900 fails, but it gets `pass` with 100 if those ninety-seven are 5000. Only `glitches` shows it.
3. **Should a `min` that's read as 0 be refused?** A pipeline might write `{"min": 1e-300}` to mean "above 0". The reply shows that range, but digits past the 18th place are dropped, so 0 stays valid. With a tolerance of 1, a baseline of one 0 and fifty-nine 5s, and a canary of twenty-four of 50 and thirty-six 5s, it gets `pass` with 100. With `{"min": 1e-9}` it fails.
4. **Is it acceptable that one good baseline sample still lets a tolerance hide a burst?** With a tolerance of 0.001, a baseline of one 0 and fifty-nine 1s, and a canary of twenty-four of 500 and thirty-six 1s, it gets `pass` with 100. A range can't help where the 0 is real.
5. **Should `either` catch a canary that moves both ways?** A baseline of fifty of 100 and a canary of twenty-five each of 0 and 200 gets `pass` with 100. Such a metric can't have percentiles to catch it.

### Tried, with nothing else found
- 35,000 random metrics, with ties, tolerances, ranges and percentiles, against a separate model of the counts, medians, percentiles, p-values, Holm's method, score and veto. Only the estimated p-values differed. Another 34,000 of lopsided sizes and shapes all finished, with no panic.
- Bad and odd ranges, weights, thresholds and names, and repeated and unknown fields.
- A million samples with five percentiles and a range, down to 5e-324. The slowest took 0.5 s to upload and 0.8 s to score.
- A stranger, another team's key and the team's own key on a team's routes. Open streams as a member is removed, logs out or deletes their account. Paging, and the limit on keys.
- One `Idempotency-Key` from eight callers at once, with another body, and after its member was removed.
- Four restarts, three of them kills, while 48 of the largest analyses were being scored. All got the same figures as an undisturbed one. Another team's analysis took half a second behind that backlog.
- Deleting that team. The data folder stayed at 63 MB for the 75 seconds that I watched, and was 1.4 MB after a restart. The store may keep removed data for a day (`stet doc STORE.erasing`).

I didn't try an upgrade from an older build, or run slow/full_team.stet.

## 2027-01-07, a second review, at d93b257

The code is the same, so the bug and the questions above still stand. Plans have the same defaults as above, and everything was seen on the built server.

### Bug 1: a tiny tolerance hides a burst of errors, even where most samples sit at the baseline's best
README.md says that a tolerance "keeps a burst of bad samples in view where most samples sit at the baseline's best, as error counts and success rates do". That fails if the baseline also has a second common value. Unlike in question 4 above, the baseline's best is its usual value here.

| | Baseline | Canary | With a tolerance of 0 | With 0.001 |
|-|-|-|-|-|
| A burst in an error rate | 800 of 0, and 200 of 0.01 | 760 of 0, 190 of 0.01, and 50 of 0.5 | `fail`, p = 0.0037 | `pass` with 100, p = 0.26 |
| A burst in an hour's error counts | 36 of 0, and 24 of 1 | 27 of 0, 18 of 1, and 15 of 500 | `fail`, p = 0.0040 | `pass` with 100, p = 0.091 |
| An error in every minute | 33 of 0, and 27 of 1 | 60 of 1 | `fail`, p = 0 | `pass` with 100, p = 0.16 |
| Errors rise from 30% to 45% | 700 of 0, and 300 of 1 | 550 of 0, and 450 of 1 | `fail`, p = 2e-12 | `pass` with 100, p = 0.26 |

Each should get `fail`, since its extra errors are at least 500 times the tolerance. The last three get the same p-values with a tolerance of 1e-9. Percentiles can catch the first three, but the last still passes with entries at 50, 90, 95 and 99 that have a tolerance of 0.001.

**This one needs the owner.** The program follows the rule that they set in the ticket at 03d6479. But that ticket also says that "a tolerance of 0.001 is meant to forgive errors of 0.001", and that the rule helps with just such metrics. Either the rule or README.md's promise has to change.

### Bug 2: the last member can leave just after another deletes their account, and the team is lost
Cy creates a team and adds Bob, who uploads an analysis. Cy calls `DELETE /me` and gets 204. Straight after that reply, Bob calls `DELETE /teams/:team/members/:id` on himself.

He should get 409, since NOTES.md says that the last member can't leave, and the member list already shows only him. He gets 204, and nobody can reach the team or its analyses again. It happened in all 40 tries with no pause, and with a pause of 5 ms. After 10 ms he got the 409, so it takes a script, such as one that offboards several people.

### Bug 3: being removed from one team spoils a retry in another
Ann uploads to her own team with her token and `Idempotency-Key: deploy-1`, and gets 202. Bob then removes her from a different team. She sends the same upload again.

NOTES.md says that she gets the first reply, and she's still in that team. She gets 409 `already_done`, without the analysis's id.

### Bug 4: deleted analyses still count as pending
While eight other teams had six of the largest analyses each to score, a team uploaded small ones until it got 429, and then deleted them all. Its list was empty, so its next upload should get 202. It got 429, "the team has too many analyses pending", for another 3 seconds.

### For the owner to decide
6. **Is it acceptable that a worse canary can turn `fail` into `pass`, even with no range?** The baseline is two 0s and eight 2s. A canary of one 0, five 2s and four 3s fails, with a p-value of 0.030. Make one of those 3s a 5000, and it gets `pass` with 100, at 0.058. Both p-values are right by a count of all splits, so it comes from ties in an exact test. It was 1 of 20,000 random metrics. README.md warns only of samples that leave the range.
7. **Should a metric be refused if its range and tolerance mean that it can never fail?** With `{"min": 0, "max": 1}` and a tolerance of 5, perhaps meant as 5%, a baseline of sixty 0s and a canary of sixty 1s gets `pass` with 100. A metric with too few samples is refused for just that reason.
8. **Should a retry be safe when a pipeline's key is replaced?** The same upload and `Idempotency-Key`, sent with two of a team's keys, made two analyses. Neither file says that it goes by the caller.

### Tried, with nothing else found
- Upgrades from 8a1984f, baf6da5, ceca93a and 261cee6, after a kill and after a clean stop, with finished, partly compared and waiting analyses. Figures, sessions, keys and stored replies were kept, and the ticket's case 7 holds. An older build refuses to start on data that it would lose.
- A team of 10,000 of the widest analyses, by my own script with slow/full_team.stet's plan. It took 15 minutes and 3.2 GB, while another team's analyses took under half a second each. I paged through them all before and after a kill, sent eight uploads at once for the last place, and deleted the only member's account.
- A kill as a team of 9,000 analyses began to be erased. None were left in the files after it had run on and been restarted.
- Backlogs of 720 analyses over 80 teams, and of 600 over 12 teams with 64 workers. A new team waited under 5 seconds.
- Sixty of the largest uploads with 512 MB of memory. About half got 503 or 500, and all that were accepted finished.
- A data file cut short, emptied, removed or changed, which stops the server from starting. The data folder through a link, and a second server on it.
- Two members who remove each other or delete their accounts at once, a key created as its maker is removed, a deleted account's name used again, the limit of 100 teams, and the password after ten minutes.
- Eight watchers of one analysis, streams as it's deleted or their key is revoked, and 300 streams one after another.
- Bodies that were chunked, compressed, doubled, cut short or deeply nested, a number of 20 million digits, and 16 million samples.
- 20,000 random metrics with one thing changed. Shuffling and rescaling changed no p-value, and a larger tolerance never failed one that had passed. Negating the samples and the direction changed 612 p-values, by up to about a fifth, which is within the estimate's error above.
- Sixty metrics of 0s and 1s with 20,000 to 500,000 samples a side. Their p-values were within 0.01% of the true ones.
