// Reads an analysis's figures as one line of text, so that a scene can compare several at once.
import server/scenarios { Reply }

// Returns these fields of the object at `path`, as JSON, with a space between them.
pub fn fields(reply: Reply, path: Str, names: [Str]) -> Text {
  names.map(name => reply.json_at(if path == "" { name } else { "{path}.{name}" })).join(" ")
}

// The usual outcomes of a plan whose one metric is the critical "x".
pub const full_pass: Str = `"pass" 100.00 [] []`
pub const vetoed: Str = `"fail" 0.00 ["x"] ["x"]`

pub fn outcome(reply: Reply) -> Text {
  fields(reply, "", ["verdict", "score", "failed_metrics", "vetoed_by"])
}

// Returns what one of the first metric's percentiles found.
pub fn reading(reply: Reply, entry: Int) -> Text {
  names = ["baseline", "canary", "worse_count", "p_value", "past_limit"]
  fields(reply, "metrics.0.percentiles.{entry}", names)
}

pub fn p_values(reply: Reply, metric: Int) -> Text {
  fields(reply, "metrics.{metric}", ["whole_p_value", "p_value", "adjusted_p_value"])
}

// Returns the first metric's count, median and glitches, for the baseline and then the canary.
pub fn sides(reply: Reply) -> Text {
  ["baseline", "canary"]
    .map(side => fields(reply, "metrics.0.{side}", ["count", "median", "glitches"]))
    .join(", ")
}
