# Many-Metric Canary Scoring

An HTTP service that judges a canary release against its baseline. A team's pipeline uploads samples and a scoring plan. A background job gives each metric a rank-sum test, and any tests and limits that the plan sets on its percentiles. It corrects the family by Holm's method, adds the passing metrics' weights into a score from 0 to 100, and answers `pass`, `marginal` or `fail`. A critical metric that fails vetoes any score.

## Running it

    stet build && tmp/main

It serves at http://127.0.0.1:8080, and keeps its data in data/. `HOST`, `PORT` and `DATA` change those, `HOSTS` lists the names that it answers to, and `WORKERS` is how many analyses are scored at once (4).

**Don't open it to strangers.** It's for one company's own engineers. Anyone who can reach it may sign up and create 100 teams, and limits and turns go by team. One full team can take 3.2 GB of memory, so one person could hold up everyone's analyses or have their uploads refused.

In another shell, sign up, create a team and a key for its pipeline, upload an analysis, and watch it:

```sh
field() { python3 -c "import json, sys; print(json.load(sys.stdin)['$1'])"; }
post() { curl -s "127.0.0.1:8080$1" -H "Authorization: Bearer $2" --json "$3"; }

token=$(curl -s 127.0.0.1:8080/join --json '{"name": "ann", "password": "a long password"}' | field token)
team=$(post /teams $token '{"name": "Checkout"}' | field id)
key=$(post /teams/$team/keys $token '{"label": "deploys"}' | field key)

id=$(post /teams/$team/analyses $key '{
  "release": "v2.4.0",
  "metrics": [
    {"name": "latency_ms", "weight": 97, "bad_direction": "increase", "tolerance": 5, "critical": false,
     "baseline": [101, 98, 104, 99, 102, 100], "canary": [103, 101, 106, 100, 104, 105]},
    {"name": "error_rate", "weight": 3, "bad_direction": "increase", "tolerance": 0.001, "critical": true,
     "baseline": [0, 0.001, 0, 0, 0.002, 0], "canary": [0.02, 0.031, 0.018, 0.025, 0.04, 0.022]}
  ]
}' | field id)

curl -sN --max-time 1 127.0.0.1:8080/teams/$team/analyses/$id/events -H "Authorization: Bearer $token"
curl -s 127.0.0.1:8080/teams/$team/analyses/$id -H "Authorization: Bearer $key"
```

That scores 97, and fails with `"vetoed_by": ["error_rate"]`.

## Routes

| Route | What it does |
|-|-|
| `POST /join`, `POST /login` | Take a `name` and a `password`, and return the account's `id` and a `token` |
| `POST /logout`, `DELETE /me` | End the session, or delete the account |
| `POST /teams`, `GET /teams`, `DELETE /teams/:team` | Create a team with a `name`, list yours, or delete one with all of its data |
| `POST`, `GET /teams/:team/members`, `DELETE …/members/:id` | Add a member by their account's `id`, list them, or remove one |
| `POST`, `GET /teams/:team/keys`, `DELETE …/keys/:id` | Create a key with a `label`, list them, or revoke one |
| `POST /teams/:team/analyses` \* | Upload an analysis, and get 202. With an `Idempotency-Key` header, a retry is safe |
| `GET /teams/:team/analyses` \* | List them, newest first |
| `GET …/analyses/:id` \* | Its `status` (`pending` or `finished`), `verdict`, `score`, `vetoed_by`, `failed_metrics` and `metrics` |
| `GET …/analyses/:id/events` \* | A server-sent event, `changed`, at once and as metrics are compared. Read the analysis after each, until it's `finished` |
| `DELETE …/analyses/:id` | Delete it |
| `GET /healthz` | Say that the server is up |

A team's key works only on the routes marked \*. Lists of teams and analyses take `limit`, and `from`, which is the last page's `next`.

Every field of a metric is required, apart from `percentiles` and `valid_range`. `bad_direction` is `increase`, `decrease` or `either`, and `tolerance` is in the metric's own unit. A plan may also have `"thresholds": {"alpha": 0.05, "pass_score": 95, "marginal_score": 75}`, which are the defaults. A metric fails if its adjusted p-value is at most `alpha`, or if it's past a percentile's limit. NOTES.md has the limits on an upload and the details of the tests.

A tolerance moves each canary sample toward the good side, but stops at the baseline's best sample. It also stops at the best of the baseline's values that the sample starts on, passes or lands on, if the baseline has that value more than once. So where a baseline keeps to a few values, as error counts do, a tolerance that's less than the gaps between them leaves the canary's ordinary samples alone.

**A tolerance can still hide a regression that hits only some samples,** wherever it does move the ordinary ones, since they then count in the canary's favor. It does that if the baseline's samples mostly differ, as latencies do, or if it reaches from the usual value to a better one of the baseline's. Beside one 1 and fifty-nine of 0.999, a success rate that drops to 0.5 in 24 minutes of 60 fails with a tolerance of 0.0001, and passes with 0.001. A percentile can catch those.

## Catching a slow tail

In the rank-sum test, a canary's ordinary samples can outvote a few very bad ones. So a metric may have up to five `percentiles`. Here the slowest tenth of the canary's requests take 2 seconds:

```sh
id=$(post /teams/$team/analyses $key '{
  "release": "v2.4.1",
  "metrics": [
    {"name": "latency_ms", "weight": 1, "bad_direction": "increase", "tolerance": 5, "critical": true,
     "percentiles": [{"at": 99, "tolerance": 50, "limit": 800}],
     "baseline": ['$(seq -s, 101 200)'],
     "canary": ['$(seq -s, 101 190)', 2000, 2000, 2000, 2000, 2000, 2000, 2000, 2000, 2000, 2000]}
  ]
}' | field id)

sleep 1
curl -s 127.0.0.1:8080/teams/$team/analyses/$id -H "Authorization: Bearer $key"
```

Without `percentiles`, that passes with 100. With them it fails, and the metric shows why:

```json
"percentiles": [{"at": 99.00, "tolerance": 50, "limit": 800, "baseline": 199, "canary": 2000,
                 "worse_count": 10, "p_value": 0.004829057971, "past_limit": true}]
```

An entry needs a `tolerance`, a `limit` or both, in the metric's own unit, and what doesn't apply is shown as null.
- `at` is from 50 to 100, and counts from the best sample. So for `decrease`, 100 is the lowest. A metric that's bad on `either` can't have entries.
- A `tolerance` adds a test of how many canary samples are worse than the baseline's percentile by more than it. The metric's `p_value` is the smallest of its tests', times their number, so each test that you add calls for more samples. `whole_p_value` is the rank-sum test's own.
- A `limit` is absolute. If the canary's percentile is worse, the metric fails, even if the baseline's is as bad.

**`alpha` doesn't bound the false alarms of a limit.** A healthy canary fails whenever its percentile happens to be past one, which is often if the service runs near that limit or the samples are few. With under 100 samples, the 99th percentile is simply the worst one.

## Leaving out a monitor's glitches

A metric's `valid_range` says which values can be real. It has a `min`, a `max` or both, and a sample that's outside it is a glitch. Here the monitor wrote one -1 for "no reading", and the canary has 24 minutes of errors:

```sh
repeat() { yes -- $2 | head -$1 | paste -sd, -; }

id=$(post /teams/$team/analyses $key '{
  "release": "v2.4.2",
  "metrics": [
    {"name": "error_rate", "weight": 1, "bad_direction": "increase", "tolerance": 0.001, "critical": true,
     "valid_range": {"min": 0, "max": 1},
     "baseline": [-1, '$(repeat 59 0)'],
     "canary": ['$(repeat 24 0.5)', '$(repeat 36 0)']}
  ]
}' | field id)

sleep 1
curl -s 127.0.0.1:8080/teams/$team/analyses/$id -H "Authorization: Bearer $key"
```

Without the range, the -1 would count as a reading, and as the baseline's best. The metric fails either way, and with the range it shows what was left out:

```json
"valid_range": {"min": 0, "max": 1},
"baseline": {"count": 59, "median": 0, "glitches": 1},
"canary": {"count": 60, "median": 0, "glitches": 0}
```

Every test, percentile and limit goes by the valid samples, as do `count` and `median`. An upload with too few of those gets 400.

**At most half of a side's samples may be glitches.** With more, the upload gets 400, naming the side in a `field` such as `metrics[0].canary`, so a release that has stopped reporting can't pass on a few readings.

**Make the range wide enough for the worst real value.** Nothing sees a sample that's outside it, not even a percentile's `limit`. So a `max` of 1000 ms hides the requests that took 2 seconds, and a canary that has them can pass a limit of 800.

## What's proved
The proofs are about calls that return, and take Stet's libraries, such as the store, as given.

**Scoring**

Each step is proved by itself. Reading the JSON, turning its numbers into decimals of 18 places, passing one step's answer to the next and writing the reply are only tested. So is working out each test's p-value, on which every verdict rests.
- Tied samples share the average of their ranks, and the doubled ranks add up to exactly n(n+1).
- An accepted plan's metrics, ranges, percentiles and samples are passed on unchanged. Its metrics' names differ, some metric has weight, no metric repeats a percentile, and one that's bad on `either` has none. That a good plan is accepted, and a bad range refused, is only tested.
- In an accepted plan, at least half of each side's samples are valid. The check for that refuses no side that has half.
- In an accepted plan, each test has enough samples to fail the worst possible canary at the plan's own `alpha`. Only the valid ones count. That canary's p-values are only tested.
- A metric's tolerance never makes a canary sample count as better than the baseline's best, unless it really is better. A sample that's worse than a baseline sample by no more than the tolerance never counts as worse than it.
- If the best baseline value that a sample starts on, passes or lands on is repeated, the sample stops there. Otherwise it's moved by exactly the tolerance, or as far as the baseline's best.
- A sample is a glitch exactly when it's under its metric's `min` or over its `max`.
- A metric's rank-sum test and its percentiles get its valid samples, and its own direction and tolerances. Each side's count and median come from its own valid samples, and with no range that's all of them. Working out the median is only tested.
- Adding a glitch to either side changes none of a metric's own figures but `glitches`. That the adjusted p-values, the score and the verdict then stay the same is only tested.
- Each side's `count` and `glitches` add up to the number of samples uploaded.
- A side's percentile is its best valid sample that at least `at` percent of its valid samples are no worse than. `past_limit` is true exactly when the canary's percentile is worse than the limit.
- `worse_count` is the number of valid canary samples that are worse than the baseline's percentile by more than the percentile's tolerance.
- Making valid canary samples worse never raises a percentile's p-value, or brings it back within its limit, so long as they stay valid. One that gets so bad that it leaves the range drops out of every test, which can turn `fail` into `pass`.
- A metric's p-value is the smallest of its tests', times their number, and at most 1. If no percentile has a tolerance, it's the rank-sum test's.
- Each metric's comparison is judged once, smallest p-value first. The p-values, once rounded to 12 places, are adjusted exactly by Holm's method. The adjusted ones never exceed one and never decrease, and a metric fails exactly when its own is at most `alpha` or it's past a limit. So one that's past a limit never passes, and is never shown as passed.
- The score is the passing metrics' share of the weight, rounded down to a hundredth, and lies between 0 and 100.
- A critical metric that fails makes the verdict fail. Otherwise the verdict follows the score's thresholds.
- If no metric's p-value is as low as `alpha`, and none is past a limit, the release passes with 100. If a critical metric is past a limit, or its p-value is at most `alpha` divided by the number of metrics, the release fails.
- An analysis is shown as it was judged. `failed_metrics` names exactly the metrics that failed, and `vetoed_by` exactly the critical ones among them. With a veto the verdict is `fail`, and without one it follows the score.

**Stored data, for every route and job**
- An analysis has a stored upload for each metric that's still to be compared, and there are no other uploads.
- A finished analysis is never edited, though it can be deleted.
- A row belongs to the team in its key. A deleted analysis leaves no uploads behind, and a deleted team is erased only after all of its analyses.
- One change deletes at most 20 analyses, so a large team is erased in batches. That the batches go on to the end is only tested.

**Access**
- A team's name, member list, analyses and samples are read only for its members, its keys and the server's own work. Its members are never taken for outsiders, and nor are its keys on the routes that take one. What a route then does with them is only tested, and so is who can list, create or revoke a team's keys.
- Looking up one analysis, to show or to watch it, gives an outsider the same refusal whether it exists or not, and whatever it holds. For lists and the other routes, that's only tested.
- Both take sign-in, and the lookups of a member's or a key's team, as given. Those lookups are only tested.

## What's checked at every save
- Only its members can change a team, and a deleted one can't be brought back. Only its members, its keys and the workers can change its analyses, and only the workers can edit one.
- A team that isn't being deleted never loses the last of its members who has an account.
- A stored upload is never edited.
- When a team's analyses change, it has at least as many jobs as it has analyses pending. A job can't end while its analysis has a metric to compare. That each job is for the right analysis is only tested.
- The limits of 10,000 analyses and 100 teams.

## What's only tested
- The exact p-values, against published examples and a plain count of all splits: every case of up to eight samples, random ones of up to ten a side, and small canaries beside large baselines that have three values.
- That rounding never lets a metric with an exact p-value pass, against counts in whole numbers for up to 100,000 samples, and with a metric exactly at `alpha` in a plan of every size.
- The percentiles' p-values, against every order of up to ten samples, and against counts in whole numbers for up to a million.
- The estimated p-values, against the exact ones for samples of many shapes, and against the textbook's formula for large ones. **The worst error that was measured is a factor of 1.21.** That's from 58,000 separate trials, with canaries of 2 to 250 beside baselines of 1 to 30 common values and some strays, and true p-values from 0.0001 to 0.1. With up to 60 samples beside up to eight common values, it was 1.11, and for p-values under 0.0001 it was 1.29. The test of such samples allows 1.4. None of that is a guarantee, and a metric that's so near `alpha` can get the wrong verdict.
- The rate of false alarms when the canary is the same as the baseline, with and without tolerances on percentiles.
- That a plan is accepted only if a canary that's worse in every sample would fail it.
- That a plan gets the reply that scoring it directly would give, through the JSON, the handlers, the store and the workers.
- That analyses saved before there were percentiles or ranges keep their figures, and that a pending one finishes.
- That an accepted analysis gets its verdict through crashes, power failures and a full disk.
- That teams take turns on the workers, and that no route lets one team see or change another's data, or tell that it has an analysis. The time that a reply takes isn't compared.
- The largest uploads, on the built server. A million samples are scored in under two seconds.
- Deleting the largest team, by slow/full_team.stet, which is run by hand.
