# Many-Metric Canary Scoring

An HTTP service that judges a canary release against its baseline. A team's pipeline uploads samples and a scoring plan. A background job gives each metric a rank-sum test, corrects the family by Holm's method, adds the passing metrics' weights into a score from 0 to 100, and answers `pass`, `marginal` or `fail`. A critical metric that fails vetoes any score.

## Running it

    stet build && tmp/main

It serves at http://127.0.0.1:8080, and keeps its data in data/. `HOST`, `PORT` and `DATA` change those, `HOSTS` lists the names that it answers to, and `WORKERS` is how many analyses are scored at once (4).

In another shell, sign up, create a team and a key for its pipeline, upload an analysis, and watch it:

```sh
field() { python3 -c "import json, sys; print(json.load(sys.stdin)['$1'])"; }
post() { curl -s "127.0.0.1:8080$1" -H "Authorization: Bearer $2" --json "$3"; }

token=$(curl -s 127.0.0.1:8080/join --json '{"name": "ann", "password": "a long password"}' | field token)
team=$(post /teams $token '{"name": "Checkout"}' | field id)
key=$(post /teams/$team/keys $token '{"label": "deploys"}' | field key)

id=$(post /teams/$team/analyses $key '{
  "release": "v2.4.0",
  "metrics": [
    {"name": "latency_ms", "weight": 97, "bad_direction": "increase", "tolerance": 5, "critical": false,
     "baseline": [101, 98, 104, 99, 102, 100], "canary": [103, 101, 106, 100, 104, 105]},
    {"name": "error_rate", "weight": 3, "bad_direction": "increase", "tolerance": 0.001, "critical": true,
     "baseline": [0, 0.001, 0, 0, 0.002, 0], "canary": [0.02, 0.031, 0.018, 0.025, 0.04, 0.022]}
  ]
}' | field id)

curl -sN --max-time 1 127.0.0.1:8080/teams/$team/analyses/$id/events -H "Authorization: Bearer $token"
curl -s 127.0.0.1:8080/teams/$team/analyses/$id -H "Authorization: Bearer $key"
```

That scores 97, and fails with `"vetoed_by": ["error_rate"]`.

## Routes

| Route | What it does |
|-|-|
| `POST /join`, `POST /login` | Take a `name` and a `password`, and return the account's `id` and a `token` |
| `POST /logout`, `DELETE /me` | End the session, or delete the account |
| `POST /teams`, `GET /teams`, `DELETE /teams/:team` | Create a team with a `name`, list yours, or delete one with all of its data |
| `POST`, `GET /teams/:team/members`, `DELETE …/members/:id` | Add a member by their account's `id`, list them, or remove one |
| `POST`, `GET /teams/:team/keys`, `DELETE …/keys/:id` | Create a key with a `label`, list them, or revoke one |
| `POST /teams/:team/analyses` \* | Upload an analysis, and get 202. With an `Idempotency-Key` header, a retry is safe |
| `GET /teams/:team/analyses` \* | List them, newest first |
| `GET …/analyses/:id` \* | Its `status` (`pending` or `finished`), `verdict`, `score`, `vetoed_by`, `failed_metrics` and `metrics` |
| `GET …/analyses/:id/events` \* | A server-sent event, `changed`, at once and as metrics are compared. Read the analysis after each, until it's `finished` |
| `DELETE …/analyses/:id` | Delete it |
| `GET /healthz` | Say that the server is up |

A team's key works only on the routes marked \*. Lists of teams and analyses take `limit`, and `from`, which is the last page's `next`.

Every field of a metric is required. `bad_direction` is `increase`, `decrease` or `either`, and `tolerance` is in the metric's own unit. A plan may also have `"thresholds": {"alpha": 0.05, "pass_score": 95, "marginal_score": 75}`, which are the defaults. A metric fails if its adjusted p-value is at most `alpha`. NOTES.md has the limits and the details of the test.

## What's proved
- Tied samples share the average of their ranks, and the doubled ranks add up to exactly n(n+1).
- Each metric's comparison is judged once, smallest p-value first. The adjusted p-values are exactly Holm's, never exceed one and never decrease, and a metric fails exactly when its own is at most `alpha`.
- The score is the passing metrics' share of the weight, rounded down to a hundredth, and lies between 0 and 100.
- A critical metric that fails makes the verdict fail. Otherwise the verdict follows the score's thresholds.
- If no metric's p-value is as low as `alpha`, the release passes with 100. If a critical one's is at most `alpha` divided by the number of metrics, it fails.
- A team's stored rows are read only for its members, its keys and the background workers. That takes sign-in, and the lookups of a member's or a key's team, as given. Those lookups are only tested.

## What's checked at every save
Only a team and the workers can change its analyses, a finished analysis is never edited, and a deleted team or analysis leaves no rows behind.

## What's only tested
- The p-values themselves, against published examples and the textbook's formula, and the rate of false alarms when the canary is the same as the baseline.
- That a plan is accepted only if a canary that's worse in every sample would fail it.
- That the uploaded plan and samples reach the scoring unchanged, and that replies show what was judged.
- That an accepted analysis gets its verdict through crashes, power failures and a full disk.
- That teams take turns on the workers, and that no route lets one team see or change another's data.
- The largest uploads, on the built server. A million samples are scored in about a second.
