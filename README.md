# Many-Metric Canary Scoring

An HTTP service that judges a canary release against its baseline, as SPEC.md describes.

    stet build && tmp/main      # serves at http://127.0.0.1:8080
