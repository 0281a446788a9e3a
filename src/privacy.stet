// Proves that no reply gives a goal away. Nothing calls this code.
import error
import server/http { Response, SignedIn }
import ./scoring
import ./sound_change { SoundChange }
import ./state { State }
import ./watching

type Outcome = replied(Response) | refused(error.Error)

// Every route that reads a game. Add a case for each new one.
pub type Read = game | neighborhoods | changes | goal | preview(SoundChange) | results

fn outcome_of_read(state: State, caller: SignedIn<Text>, id: Str, route: Read) -> Outcome {
  reply = match route {
    :game => watching.game_reply(state, caller, id)
    :neighborhoods => watching.neighborhoods_reply(state, caller, id)
    :changes => watching.changes_reply(state, caller, id)
    :goal => scoring.goal_reply(state, caller, id)
    :preview(change) => scoring.preview_reply(state, caller, id, change)
    :results => scoring.results_reply(state, caller, id)
  } catch refusal {
    return :refused(refusal)
  }

  :replied(reply)
}

// Dealing everyone else another goal makes no difference to what a caller reads, or is refused.
pub fn no_read_shows_a_goal(
  a: State,
  b: State,
  caller: SignedIn<Text>,
  id: Str,
  route: Read,
) -> ProofOnly<Bool> fails nothing {
  proved require a.is_same_but_for_goals(b) and a.agrees_on_goals_known_to(b, caller.id)
  claim result

  ours = outcome_of_read(a, caller, id, route)
  theirs = outcome_of_read(b, caller, id, route)
  proof state.same_seats(a, b, id)
  proof state.same_debrief(a, b, caller.id, id)
  prove identical(ours, theirs) by { cases route }
  proof_only(identical(ours, theirs))
}
