# Many-Metric Canary Scoring

This HTTP service tells a deploy pipeline whether a new release is safe to roll out. A team runs the new release, the *canary*, beside the current one, the *baseline*, and collects samples of metrics such as latency and error rate from both. The pipeline uploads the samples with a *plan*, which says how much each metric matters. The service compares the two sides in the background, and gives a verdict that names the metrics that decided it.

## How a release is judged

Each metric passes or fails. The *score* is the passing metrics' share of the plan's weight, from 0 to 100, and there are three verdicts.

| Verdict | When it's given, by default |
|-|-|
| `pass` | The score is at least 95, and no critical metric failed. |
| `marginal` | The score is at least 75 but under 95, and no critical metric failed. A person should look at it. |
| `fail` | The score is under 75, or a metric that's marked `critical` failed. That is a *veto*, whatever the score. |

Samples vary by chance, so a metric doesn't fail just because the canary looks a little worse. The service puts both sides' samples in order, and asks how often a canary that's no different from its baseline would rank this badly. That is the *rank-sum test*, and its answer is the metric's *p-value*. A p-value of 0.001 means one time in a thousand, so a small one is strong evidence of a regression.

With dozens of metrics, some would get a small p-value by luck. So the service raises them all by Holm's method, which allows for how many there are. A metric fails if its *adjusted* p-value is at most `alpha`. So `alpha` is the risk that you accept of these tests failing any metric of a healthy release. It's 0.05 by default, or one release in twenty.

## Running it

    stet build && tmp/main

It serves at http://127.0.0.1:8080, and keeps its data in data/. `HOST`, `PORT` and `DATA` change those, `HOSTS` lists the names that it answers to, and `WORKERS` is how many analyses are scored at once (4).

**Don't open it to strangers.** It's for one company's own engineers. Anyone who can reach it may sign up and create 100 teams, and limits and turns on the workers go by team. One full team can take 3.2 GB of memory, so one person could hold up everyone's analyses or have their uploads refused.

In another shell, sign up, create a team and a key for its pipeline, upload an analysis, watch it finish, and read it:

```sh
field() { python3 -c "import json, sys; print(json.load(sys.stdin)['$1'])"; }
post() { curl -s "127.0.0.1:8080$1" -H "Authorization: Bearer $2" --json "$3"; }

token=$(curl -s 127.0.0.1:8080/join --json '{"name": "ann", "password": "a long password"}' | field token)
team=$(post /teams $token '{"name": "Checkout"}' | field id)
key=$(post /teams/$team/keys $token '{"label": "deploys"}' | field key)

id=$(post /teams/$team/analyses $key '{
  "release": "v2.4.0",
  "metrics": [
    {"name": "latency_ms", "weight": 97, "bad_direction": "increase", "tolerance": 5, "critical": false,
     "baseline": [101, 98, 104, 99, 102, 100], "canary": [103, 101, 106, 100, 104, 105]},
    {"name": "error_rate", "weight": 3, "bad_direction": "increase", "tolerance": 0.001, "critical": true,
     "baseline": [0, 0.001, 0, 0, 0.002, 0], "canary": [0.02, 0.031, 0.018, 0.025, 0.04, 0.022]}
  ]
}' | field id)

curl -sN --max-time 1 127.0.0.1:8080/teams/$team/analyses/$id/events -H "Authorization: Bearer $token"
curl -s 127.0.0.1:8080/teams/$team/analyses/$id -H "Authorization: Bearer $key"
```

The last reply has this in it, followed by each metric's figures:

```json
"verdict": "fail", "score": 97.00, "vetoed_by": ["error_rate"], "failed_metrics": ["error_rate"]
```

Latency passed, and earned the release 97 points. The error rate failed, and it's critical, so it vetoed the release.

## Writing a plan

A plan has a `release`, which is its label, and a list of `metrics`. Each metric needs all of these fields but the last two.

| Field | What it says |
|-|-|
| `name` | What the verdict calls the metric. No two in a plan may be the same. |
| `weight` | How much it counts toward the score. |
| `bad_direction` | Which change is bad: `increase`, `decrease` or `either`. |
| `tolerance` | How much worse a canary sample may be without counting against it, in the metric's own unit. |
| `critical` | Whether its failure vetoes the release. |
| `baseline`, `canary` | Each side's samples. |
| `percentiles` | Extra checks on its worst samples. See "Catching a slow tail". |
| `valid_range` | Which values can be real. See "Leaving out a monitor's glitches". |

A plan may also have `"thresholds": {"alpha": 0.05, "pass_score": 95, "marginal_score": 75}`, which are the defaults.

An upload that can't be judged gets 400, with the `field` that's at fault. That includes a metric with so few samples that it could never fail. At the default `alpha`, ten valid samples on each side are enough, unless the metric has a percentile with a tolerance. NOTES.md has the limits on an upload, and the exact rules of the tests.

### Catching a slow tail

In the rank-sum test, a canary's ordinary samples can outvote a few very bad ones. So a metric may have up to five `percentiles`. Here the slowest tenth of the canary's requests take 2 seconds:

```sh
id=$(post /teams/$team/analyses $key '{
  "release": "v2.4.1",
  "metrics": [
    {"name": "latency_ms", "weight": 1, "bad_direction": "increase", "tolerance": 5, "critical": true,
     "percentiles": [{"at": 99, "tolerance": 50, "limit": 800}],
     "baseline": ['$(seq -s, 101 200)'],
     "canary": ['$(seq -s, 101 190)', 2000, 2000, 2000, 2000, 2000, 2000, 2000, 2000, 2000, 2000]}
  ]
}' | field id)

sleep 1
curl -s 127.0.0.1:8080/teams/$team/analyses/$id -H "Authorization: Bearer $key"
```

Without `percentiles`, that passes with 100. With them it fails, and the metric shows why:

```json
"percentiles": [{"at": 99.00, "tolerance": 50, "limit": 800, "baseline": 199, "canary": 2000,
                 "worse_count": 10, "p_value": 0.004829057971, "past_limit": true}]
```

An entry needs a `tolerance`, a `limit` or both, in the metric's own unit, and what doesn't apply is shown as null.
- `at` is from 50 to 100, and counts from the best sample. So for `decrease`, 100 is the lowest. A metric that's bad on `either` can't have entries.
- A `tolerance` adds a test of `worse_count`, the number of canary samples that are worse than the baseline's percentile by more than it. The metric's `p_value` is the smallest of its tests', times their number, so each test that you add calls for more samples. `whole_p_value` is the rank-sum test's own.
- A `limit` is absolute. If the canary's percentile is worse, the metric fails, even if the baseline's is as bad.

**`alpha` doesn't bound the false alarms of a limit.** A healthy canary fails whenever its percentile happens to be past one, which is often if the service runs near that limit or the samples are few. With under 100 samples, the 99th percentile is simply the worst one.

### Leaving out a monitor's glitches

A metric's `valid_range` has a `min`, a `max` or both, and a sample that's outside it is a *glitch*. Here the canary is much slower, but its monitor wrote -1 for "no reading" half of the time:

```sh
id=$(post /teams/$team/analyses $key '{
  "release": "v2.4.2",
  "metrics": [
    {"name": "latency_ms", "weight": 1, "bad_direction": "increase", "tolerance": 5, "critical": true,
     "valid_range": {"min": 0},
     "baseline": [101, 102, 103, 104, 105, 106, 107, 108, 109, 110],
     "canary": [151, -1, 152, -1, 153, -1, 154, -1, 155, -1]}
  ]
}' | field id)

sleep 1
curl -s 127.0.0.1:8080/teams/$team/analyses/$id -H "Authorization: Bearer $key"
```

Without the range, each -1 counts as a very fast request, and the release passes with 100. With the range it fails, and the metric shows what was left out:

```json
"valid_range": {"min": 0, "max": null},
"baseline": {"count": 10, "median": 105.5, "glitches": 0},
"canary": {"count": 5, "median": 153, "glitches": 5}
```

Every test, percentile and limit goes by the valid samples, as do `count` and `median`. An upload with too few of those gets 400.

**At most half of a side's samples may be glitches.** With more, the upload gets 400, naming the side in a `field` such as `metrics[0].canary`, so a release that has stopped reporting can't pass on a few readings.

## When a bad release can pass

- **A tolerance can hide a regression that hits only some samples.** It moves the canary's ordinary samples toward the good side too, and they then count in its favor. That happens if the baseline's samples mostly differ, as latencies do, or if the tolerance reaches from the usual value to a better one of the baseline's. Beside one 1 and fifty-nine of 0.999, a success rate that drops to 0.5 in 24 minutes of 60 fails with a tolerance of 0.0001, and passes with 0.001. A percentile can catch those. Where a baseline keeps to a few values, as error counts do, a tolerance that's less than the gaps between them leaves the ordinary samples alone.
- **A tolerance that's wider than the range is accepted.** With a range of 0 to 1 and a tolerance of 5, perhaps meant as 5%, even a canary that's always 1 passes beside a baseline that's always 0.
- **A range that's too narrow hides the worst samples.** Nothing sees a sample that's outside it, not even a percentile's `limit`. So a `max` of 1000 ms hides the requests that took 2 seconds, and a canary that has them can pass a limit of 800.
- **A tiny `min` is read as 0.** Digits past the 18th decimal place are dropped, so `{"min": 1e-300}` leaves the zeros in. To mean "above 0", write one such as 1e-9.
- **`either` misses a canary that moves both ways at once.** Beside a baseline that's always 100, a canary that's half 0 and half 200 passes.
- **Where samples tie, a worse canary can get a higher p-value.** Beside two 0s and eight 2s, a canary of one 0, five 2s and four 3s fails with 0.030. If one of those 3s is 5000, it passes with 0.058.
- **A p-value may be an estimate, and the reply doesn't say so.** The rank-sum test is exact with up to ten samples a side, and often with more. Otherwise it's estimated, so a metric that's near `alpha` can get the wrong verdict, either way. "What's only tested" gives the measured error.

## Routes

| Route | What it does |
|-|-|
| `POST /join`, `POST /login` | Take a `name` and a `password`, and return the account's `id` and a `token` |
| `POST /logout`, `DELETE /me` | End the session, or delete the account |
| `POST /teams`, `GET /teams`, `DELETE /teams/:team` | Create a team with a `name`, list yours, or delete one with all of its data |
| `POST`, `GET /teams/:team/members`, `DELETE …/members/:id` | Add a member by their account's `id`, list them, or remove one |
| `POST`, `GET /teams/:team/keys`, `DELETE …/keys/:id` | Create a key with a `label`, list them, or revoke one |
| `POST /teams/:team/analyses` \* | Upload an analysis, and get 202. With an `Idempotency-Key` header, a retry is safe |
| `GET /teams/:team/analyses` \* | List them, newest first |
| `GET …/analyses/:id` \* | Its `status` (`pending` or `finished`), `verdict`, `score`, `vetoed_by`, `failed_metrics` and `metrics` |
| `GET …/analyses/:id/events` \* | A server-sent event, `changed`, at once and as metrics are compared. Read the analysis after each, until it's `finished` |
| `DELETE …/analyses/:id` | Delete it |
| `GET /healthz` | Say that the server is up |

A team's key works only on the routes marked \*. Lists of teams and analyses take `limit`, and `from`, which is the last page's `next`.

## What's proved

These hold for every input. The proofs are about calls that return, and take Stet's libraries, such as the store, as given. Each step of scoring is proved by itself. They don't cover the arithmetic of a p-value, on which every verdict rests, or the JSON and the handlers around those steps.

**The verdict.** The score is the passing metrics' share of the weight, rounded down to a hundredth, and lies between 0 and 100. A critical metric that fails makes the verdict `fail`, and otherwise the verdict follows the score. An analysis is shown as it was judged, and `failed_metrics` and `vetoed_by` name exactly the right metrics.

**Which metrics fail.** Each metric is judged once, and its p-value is adjusted exactly by Holm's method. The adjusted p-values never exceed one and never decrease. A metric fails exactly when its own is at most `alpha` or it's past a limit. So a release passes with 100 if no p-value is as low as `alpha` and nothing is past a limit. It fails if a critical metric is past a limit, or has a p-value of at most `alpha` divided by the number of metrics.

**Ranks and tolerances.** Tied samples share the average of their ranks, and the doubled ranks add up to exactly n(n+1). A metric's tolerance moves a canary sample toward the good side by its whole amount, but stops at the baseline's best, and at the best value that it reaches if the baseline repeats that one. So it never makes a sample count as better than the baseline's best, unless it really is better. A sample that's within the tolerance of a baseline sample never counts as worse than it.

**Percentiles.** A side's percentile is its best sample that at least `at` percent of the side are no worse than. `worse_count` counts exactly the canary samples that are worse than the baseline's percentile by more than the entry's tolerance, and `past_limit` is true exactly when the canary's percentile is worse than the limit. A metric's p-value is the smallest of its tests', times their number, and at most 1. Making canary samples worse never raises a percentile's p-value or brings it back within its limit, so long as they stay valid.

**Glitches.** A sample is a glitch exactly when it's outside its metric's range. A metric's tests and figures go by its valid samples, which are all of them if it has no range. Adding a glitch changes none of the metric's own figures but `glitches`, and each side's `count` and `glitches` add up to the number uploaded.

**Accepted plans.** A plan that's accepted is passed on unchanged. Its metrics' names differ, some metric has weight, no metric repeats a percentile, and one that's bad on `either` has none. At least half of each side's samples are valid, and that check refuses no side that has half. For each test, the p-value that's worked out for the worst possible canary is low enough to fail it.

**Stored data.** An analysis has a stored upload for each metric that's still to be compared, and there are no other uploads. A finished analysis is never edited, though it can be deleted. A row belongs to the team in its key. A deleted team is erased only after all of its analyses, and one change deletes at most 20 of them.

**Access.** A team's name, member list, analyses and samples are read only for its members, its keys and the server's own work. Its members are never taken for outsiders, and nor are its keys on the routes that take one. An outsider who asks to see or watch an analysis gets the same refusal whether it exists or not. These proofs take sign-in, and the lookup of a member's or a key's team, as given.

## What's checked at every save

The store refuses any change that would break one of these rules.
- Only its members can change a team, and a deleted one can't be brought back. Only its members, its keys and the server's own work can change its analyses, and only scoring can edit one.
- A team that isn't being deleted never loses the last of its members who has an account.
- A stored upload is never edited.
- When a team's analyses change, it has at least as many jobs as it has analyses pending. A job can't end while its analysis has a metric to compare.
- A team has at most 10,000 analyses, and at most 100 teams that one account created exist at a time.

## What's only tested

**Exact p-values.** The rank-sum test's are compared with published examples and with a plain count of all splits of the samples. The percentiles' are compared with counts in whole numbers, for up to a million samples. Other tests check that rounding never lets a metric pass, that a plan is accepted only if its worst canary would fail it, and that a healthy canary raises no more false alarms than `alpha` allows.

**Estimated p-values.** They're compared with the exact ones for samples of many shapes, and with the textbook's formula for large ones. **The worst error that was measured is a factor of 1.21.** That's from 58,000 separate trials, with canaries of 2 to 250 beside baselines of 1 to 30 common values and some strays, and true p-values from 0.0001 to 0.1. With up to 60 samples beside up to eight common values, it was 1.11, and for p-values under 0.0001 it was 1.29. The test of such samples allows 1.4. None of that is a guarantee.

**The path from an upload to its reply.** Reading the JSON, turning its numbers into decimals, working out a median, passing one step's answer to the next and writing the reply are only tested. So is that a good plan is accepted, that a bad range is refused, which refusal comes first, and that a glitch leaves the adjusted p-values, the score and the verdict as they were.

**Faults and upgrades.** Tests check that each job is for the right analysis, and that an accepted analysis gets its verdict through crashes, power failures and a full disk. They check that erasing a large team goes on to the end. They also check that analyses from before there were percentiles or ranges keep their figures, and that a pending one finishes.

**Keeping teams apart.** Tests check that teams take turns on the workers, and that no route lets one team see or change another's data, or tell that it has an analysis. They are all that covers the lookups of a caller's team, who can manage a team's keys, and what a route does with the rows that it may read. The time that a reply takes isn't compared.

**The largest inputs.** test/run.stet sends the built server uploads of a million samples, which are scored in under two seconds. slow/full_team.stet fills a team and deletes it, and is run by hand.

To run the checks, use `stet prove` and `stet test --scripts`. A module's own tests are beside it in src/, and those that run the whole server are in src/scenes/, by subject.
