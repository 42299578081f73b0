// Proves that asking for one analysis tells an outsider nothing about a team's. Nothing calls this
// code. main.stet imports it so that it's proved.
import error
import server/private_rows { Private }
import ./access { Client }
import ./analysis { Analysis }
import ./state { State }

type Outcome = found(Analysis) | refused(error.Error)

fn outcome_of(state: State, client: Client, team: Str, id: Str) -> Outcome {
  :found(access.analysis_for(state, client, team, id) catch refusal { return :refused(refusal) })
}

// Adding, changing or deleting a team's analysis makes no difference to what an outsider is given
// or how they're refused, whichever team and id they ask for.
pub fn hidden_analysis_changes_no_answer(
  edit state: State,
  client: Client,
  asked: (Text, Text),
  hidden: (Text, Text),
  other_row: Private<Analysis>?,
) -> ProofOnly<Bool> fails nothing {
  claim result

  if client.team_of_key == hidden.0 or state.is_member(client.id, hidden.0) {
    return proof_only(true)
  }

  before = outcome_of(state, client, asked.0, asked.1)
  if other_row is some(row) {
    state.analyses.put(hidden, row)
  } else {
    state.analyses.remove(hidden)
  }

  after = outcome_of(state, client, asked.0, asked.1)
  proof_only(identical(before, after))
}
