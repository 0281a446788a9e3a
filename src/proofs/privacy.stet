// Proves that no reply gives a goal away. Nothing calls this code.
import error
import server/http { Later, Response, SignedIn }
import server/saved_state { Tx }
import ../forecasting
import ../playing
import ../scoring
import ../setup { ContactEntry }
import ../sound_change { SoundChange }
import ../state { State }
import ../teaching
import ../watching

type Outcome = replied(Response) | refused(error.Error)

// ## Reads

// Every route that reads a game. Add a case for each new one.
pub type Read =
  | game
  | neighborhoods
  | changes
  | goal
  | preview(SoundChange)
  | forecast(forecasting.Question)
  | results

fn outcome_of_read(state: State, caller: SignedIn<Text>, id: Str, route: Read) -> Outcome {
  reply = match route {
    :game => watching.game_reply(state, caller, id)
    :neighborhoods => watching.neighborhoods_reply(state, caller, id)
    :changes => watching.changes_reply(state, caller, id)
    :goal => scoring.goal_reply(state, caller, id)
    :preview(change) => scoring.preview_reply(state, caller, id, change)
    :forecast(question) => forecasting.forecast_reply(state, caller, id, question)
    :results => scoring.results_reply(state, caller, id)
  } catch refusal {
    return :refused(refusal)
  }

  :replied(reply)
}

// Dealing everyone else another goal makes no difference to what a caller reads, or is refused.
pub fn no_read_shows_a_goal(
  a: State,
  b: State,
  caller: SignedIn<Text>,
  id: Str,
  route: Read,
) -> ProofOnly<Bool> fails nothing {
  proved require a.is_same_but_for_goals(b) and a.agrees_on_goals_known_to(b, caller.id)
  claim result

  ours = outcome_of_read(a, caller, id, route)
  theirs = outcome_of_read(b, caller, id, route)
  proof state.same_seats(a, b, id)
  proof state.same_resisted(a, b, id)
  proof state.same_debrief(a, b, caller.id, id)

  // Each route is compared by itself.
  prove identical(ours, theirs) by { cases route }
  proof_only(identical(ours, theirs))
}

// ## Writes
// No goal makes a difference to a write's reply, not even the caller's own. Nor does it leave a
// trace in what's saved, where a later reply could show it. The prover needs a function for each.

fn outcome_of_join(edit state: State, tx: Tx, sent: playing.JoinRequest) -> Outcome {
  reply = playing.join_reply(edit state, tx, sent) catch refusal { return :refused(refusal) }
  :replied(reply)
}

pub fn no_join_shows_a_goal(
  edit a: State,
  edit b: State,
  tx: Tx,
  sent: playing.JoinRequest,
) -> ProofOnly<Bool> fails nothing {
  proved require a.is_same_but_for_goals(b)
  claim result

  proof state.same_lookups(a, b)
  proof state.same_seat_found(a, b, tx.user_id, sent.code, sent.neighborhood)
  ours = outcome_of_join(edit a, tx, sent)
  theirs = outcome_of_join(edit b, tx, sent)
  proof same_views(a, b)
  proof_only(identical(ours, theirs) and a.is_same_but_for_goals(b))
}

fn outcome_of_launch(edit state: State, tx: Tx, id: Str, change: SoundChange) -> Outcome {
  reply = playing.launch_reply(edit state, tx, id, change) catch refusal {
    return :refused(refusal)
  }

  :replied(reply)
}

pub fn no_launch_shows_a_goal(
  edit a: State,
  edit b: State,
  tx: Tx,
  id: Str,
  change: SoundChange,
) -> ProofOnly<Bool> fails nothing {
  proved require a.is_same_but_for_goals(b)
  claim result

  ours = outcome_of_launch(edit a, tx, id, change)
  theirs = outcome_of_launch(edit b, tx, id, change)
  proof same_views(a, b)
  proof_only(identical(ours, theirs) and a.is_same_but_for_goals(b))
}

fn outcome_of_night(edit state: State, tx: Tx, id: Str, generation: Int) -> Outcome {
  reply = teaching.night_reply(edit state, tx, id, generation) catch refusal {
    return :refused(refusal)
  }

  :replied(reply)
}

pub fn no_night_shows_a_goal(
  edit a: State,
  edit b: State,
  tx: Tx,
  id: Str,
  generation: Int,
) -> ProofOnly<Bool> fails nothing {
  proved require a.is_same_but_for_goals(b)
  claim result

  proof state.same_resisted(a, b, id)
  ours = outcome_of_night(edit a, tx, id, generation)
  theirs = outcome_of_night(edit b, tx, id, generation)
  proof same_views(a, b)
  proof_only(identical(ours, theirs) and a.is_same_but_for_goals(b))
}

fn outcome_of_schedule(edit state: State, tx: Tx, id: Str, is_nightly: Bool) -> Outcome {
  reply = teaching.schedule_reply(edit state, tx, id, is_nightly) catch refusal {
    return :refused(refusal)
  }

  :replied(reply)
}

pub fn no_schedule_shows_a_goal(
  edit a: State,
  edit b: State,
  tx: Tx,
  id: Str,
  is_nightly: Bool,
) -> ProofOnly<Bool> fails nothing {
  proved require a.is_same_but_for_goals(b)
  claim result

  ours = outcome_of_schedule(edit a, tx, id, is_nightly)
  theirs = outcome_of_schedule(edit b, tx, id, is_nightly)
  proof same_views(a, b)
  proof_only(identical(ours, theirs) and a.is_same_but_for_goals(b))
}

fn outcome_of_set_open(edit state: State, tx: Tx, id: Str, is_open: Bool) -> Outcome {
  reply = teaching.set_open_reply(edit state, tx, id, is_open) catch refusal {
    return :refused(refusal)
  }

  :replied(reply)
}

pub fn no_set_open_shows_a_goal(
  edit a: State,
  edit b: State,
  tx: Tx,
  id: Str,
  is_open: Bool,
) -> ProofOnly<Bool> fails nothing {
  proved require a.is_same_but_for_goals(b)
  claim result

  ours = outcome_of_set_open(edit a, tx, id, is_open)
  theirs = outcome_of_set_open(edit b, tx, id, is_open)
  proof same_views(a, b)
  proof_only(identical(ours, theirs) and a.is_same_but_for_goals(b))
}

fn outcome_of_contact(edit state: State, tx: Tx, id: Str, entry: Later<ContactEntry>) -> Outcome {
  reply = teaching.contact_reply(edit state, tx, id, entry) catch refusal {
    return :refused(refusal)
  }

  :replied(reply)
}

pub fn no_contact_shows_a_goal(
  edit a: State,
  edit b: State,
  tx: Tx,
  id: Str,
  entry: Later<ContactEntry>,
) -> ProofOnly<Bool> fails nothing {
  proved require a.is_same_but_for_goals(b)
  claim result

  ours = outcome_of_contact(edit a, tx, id, entry)
  theirs = outcome_of_contact(edit b, tx, id, entry)
  proof same_views(a, b)
  proof_only(identical(ours, theirs) and a.is_same_but_for_goals(b))
}

// These two reply with the caller's goal page, so only their own goal may make a difference.

fn outcome_of_resist(edit state: State, tx: Tx, id: Str, number: Str) -> Outcome {
  reply = playing.resist_reply(edit state, tx, id, number) catch refusal {
    return :refused(refusal)
  }

  :replied(reply)
}

pub fn no_resist_shows_a_goal(
  edit a: State,
  edit b: State,
  tx: Tx,
  id: Str,
  number: Str,
) -> ProofOnly<Bool> fails nothing {
  proved require a.is_same_but_for_goals(b) and a.agrees_on_goals_known_to(b, tx.user_id)
  claim result

  ours = outcome_of_resist(edit a, tx, id, number)
  theirs = outcome_of_resist(edit b, tx, id, number)
  proof_only(identical(ours, theirs) and a.is_same_but_for_goals(b))
}

fn outcome_of_giving_up(edit state: State, tx: Tx, id: Str, number: Str) -> Outcome {
  reply = playing.give_up_reply(edit state, tx, id, number) catch refusal {
    return :refused(refusal)
  }

  :replied(reply)
}

pub fn no_giving_up_shows_a_goal(
  edit a: State,
  edit b: State,
  tx: Tx,
  id: Str,
  number: Str,
) -> ProofOnly<Bool> fails nothing {
  proved require a.is_same_but_for_goals(b) and a.agrees_on_goals_known_to(b, tx.user_id)
  claim result

  ours = outcome_of_giving_up(edit a, tx, id, number)
  theirs = outcome_of_giving_up(edit b, tx, id, number)
  proof_only(identical(ours, theirs) and a.is_same_but_for_goals(b))
}

proof fn same_views(a: State, b: State) {
  require a.is_same_but_for_goals(b)
  claim every viewer: state.Viewer {
    if watching.game_view(a, viewer) returns ours {
      if watching.game_view(b, viewer) returns theirs { identical(ours, theirs) }
    }
  } by {
    state.same_seats(a, b, viewer.game_id)
  }
}
