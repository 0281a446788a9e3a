// What each rule in `State.rules` asks of a change, in the same order. Keep these apart from the
// code that makes the changes, since they're here to catch a slip in that. The rules are inline so
// that the prover can follow each route's edits into them.
part of state

// Whether `rule(id, earlier, later)` holds for each game that was edited, and not made or deleted.
inline fn all_edited_games(
  before: State,
  after: State,
  rule: fn(Text, Game, Game) -> Bool,
) -> Bool {
  after.games.all_changes(before.games, (id, was, now) => match (was, now) {
    (some(earlier), some(later)) => rule(id, earlier, later)
    else => true
  })
}

// ## Who owns a game, and who has a seat in it (rules 5 and 9)

inline fn only_teacher_makes_or_deletes(before: State, after: State, tx: Tx) -> Bool {
  after.games.all_changes(before.games, (_, was, now) => {
    was?.teacher == now?.teacher
      or (was is none and now?.teacher == tx.user_id)
      or (now is none and was?.teacher == tx.user_id)
  })
}

inline fn only_player_changes_seat(before: State, after: State, tx: Tx) -> Bool {
  after.players.all_changes(before.players, ((game_id, member), _, now) => {
    member == tx.user_id or (now is none and before.is_teacher(tx.user_id, game_id))
  })
}

inline fn seat_is_in_a_game(before: State, after: State) -> Bool {
  State { games, players } = after
  players.all_changes(before.players, ((game_id, _), _, now) => now is none or games.has(game_id))
    and games.all_changes(
      before.games,
      (id, _, now) => now is not none or players.count_under(id) == 0,
    )
}

inline fn new_code_when_player_leaves(before: State, after: State) -> Bool {
  after.players.all_changes(before.players, ((game_id, _), _, now) => {
    now is not none
      or not after.games.has(game_id)
      or after.games.get(game_id)?.code != before.games.get(game_id)?.code
  })
}

inline fn no_seat_in_closed_game(before: State, after: State) -> Bool {
  after.players.all_changes(before.players, ((game_id, _), was, now) => {
    was is not none or now is none or before.games.get(game_id)?.is_open == true
  })
}

inline fn only_teacher_opens_or_closes(before: State, after: State, tx: Tx) -> Bool {
  all_edited_games(before, after, (_, earlier, later) => {
    later.is_open == earlier.is_open or earlier.teacher == tx.user_id
  })
}
