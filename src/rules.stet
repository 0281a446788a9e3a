// What each rule in `State.rules` asks of a change, in the same order. Keep these apart from the
// code that makes the changes, since they're here to catch a slip in that. The rules are inline so
// that the prover can follow each route's edits into them.
part of state

// Whether `rule(id, earlier, later)` holds for each game that was edited, and not made or deleted.
inline fn all_edited_games(
  before: State,
  after: State,
  rule: fn(Text, Game, Game) -> Bool,
) -> Bool {
  after.games.all_changes(before.games, (id, was, now) => match (was, now) {
    (some(earlier), some(later)) => rule(id, earlier, later)
    else => true
  })
}

// Whether the game isn't over, and no midnight is waiting to pass.
fn is_in_play(game: Game, now: Moment) -> Bool {
  game.city.generation <= game.nights
    and (game.next_night is none or game.next_night is some(due) and now < due)
}

// ## The city's history and its contacts (rules 1, 2 and 13)

// That includes the contacts of the days that have passed.
inline fn history_is_never_undone(before: State, after: State) -> Bool {
  all_edited_games(before, after, (_, earlier, later) => later.city.continues(earlier.city))
}

inline fn only_teacher_changes_contacts(before: State, after: State, tx: Tx) -> Bool {
  all_edited_games(before, after, (_, earlier, later) => {
    later.city.has_contacts_of(earlier.city)
      or (earlier.teacher == tx.user_id
        and later.city.generation == earlier.city.generation
        and is_in_play(earlier, tx.now))
  })
}

// ## Who owns a game, and who has a seat in it (rules 5 and 9)

inline fn only_teacher_makes_or_deletes(before: State, after: State, tx: Tx) -> Bool {
  after.games.all_changes(before.games, (_, was, now) => {
    was?.teacher == now?.teacher
      or (was is none and now?.teacher == tx.user_id)
      or (now is none and was?.teacher == tx.user_id)
  })
}

inline fn only_player_changes_seat(before: State, after: State, tx: Tx) -> Bool {
  after.players.all_changes(before.players, ((game_id, member), _, now) => {
    member == tx.user_id or (now is none and before.is_teacher(tx.user_id, game_id))
  })
}

inline fn seat_is_in_a_game(before: State, after: State) -> Bool {
  State { games, players } = after
  players.all_changes(before.players, ((game_id, _), _, now) => now is none or games.has(game_id))
    and games.all_changes(
      before.games,
      (id, _, now) => now is not none or players.count_under(id) == 0,
    )
}

inline fn new_code_when_player_leaves(before: State, after: State) -> Bool {
  after.players.all_changes(before.players, ((game_id, _), _, now) => {
    now is not none
      or not after.games.has(game_id)
      or after.games.get(game_id)?.code != before.games.get(game_id)?.code
  })
}

inline fn no_seat_in_closed_game(before: State, after: State) -> Bool {
  after.players.all_changes(before.players, ((game_id, _), was, now) => {
    was is not none or now is none or before.games.get(game_id)?.is_open == true
  })
}

inline fn only_teacher_opens_or_closes(before: State, after: State, tx: Tx) -> Bool {
  all_edited_games(before, after, (_, earlier, later) => {
    later.is_open == earlier.is_open or earlier.teacher == tx.user_id
  })
}

// ## Nights (rule 6)

inline fn one_generation_at_a_time(before: State, after: State, tx: Tx) -> Bool {
  all_edited_games(before, after, (_, earlier, later) => {
    passed = later.city.generation - earlier.city.generation
    is_due = earlier.teacher == tx.user_id or (earlier.next_night is some(due) and due <= tx.now)
    passed == 0 or (passed == 1 and is_due and earlier.city.generation <= earlier.nights)
  })
}

// Once a midnight has come, it stays due until its generation passes, and then the next is set.
inline fn midnight_passes_one_generation(before: State, after: State, tx: Tx) -> Bool {
  all_edited_games(before, after, (_, earlier, later) => {
    due = earlier.next_night else return true
    if tx.now < due { return true }
    if later.city.generation == earlier.city.generation { return later.next_night == due }
    if later.city.generation > later.nights { return later.next_night is none }
    later.next_night == midnight.after(due, later.time_zone)
  })
}

// A midnight that has already come is left to `midnight_passes_one_generation`.
inline fn only_teacher_starts_or_stops_nights(before: State, after: State, tx: Tx) -> Bool {
  after.games.all_changes(before.games, (_, was, now) => {
    game = now else return true
    is_by_teacher = game.teacher == tx.user_id
    match (was?.next_night, game.next_night) {
      (none, none) => true
      (none, some(first)) => is_by_teacher and first == midnight.after(tx.now, game.time_zone)
      (some(due), next) => due <= tx.now or next == due or (next is none and is_by_teacher)
    }
  })
}

// ## Goals that are fair to deal (rules 8 and 14)

// Only a new seat is looked at, since a goal that has been dealt stays.
inline fn no_rival_catches_overnight(before: State, after: State) -> Bool {
  after.players.all_changes(before.players, ((game_id, _), was, now) => {
    if was is none and now is some(joining) and after.games.get(game_id) is some(game) {
      return joining.goal.has_fair_rival(game.city, joining.home)
    }

    true
  })
}

// Only a new game is looked at, since one that was saved with too many words alike plays on.
inline fn begins_with_different_words(before: State, after: State) -> Bool {
  after.games.all_changes(before.games, (_, was, now) => {
    if was is none and now is some(game) { goals.can_be_understood(game.city.words) } else { true }
  })
}

// ## Launches and resists, and their allowances (rules 7 and 11)

inline fn settings_never_change(before: State, after: State) -> Bool {
  all_edited_games(before, after, (_, earlier, later) => {
    later.launches_each == earlier.launches_each
      and later.resists_each == earlier.resists_each
      and later.nights == earlier.nights
      and later.time_zone == earlier.time_zone
  })
}

inline fn player_never_starts_afresh(before: State, after: State) -> Bool {
  after.players.all_changes(before.players, (_, was, now) => match (was, now) {
    (some(earlier), some(later)) => later.home == earlier.home
      and later.goal == earlier.goal
      and earlier.launched.all(id => later.launched.has(id))
    else => true
  })
}

inline fn launch_is_at_home_and_paid_for(before: State, after: State, tx: Tx) -> Bool {
  after.games.all_changes(before.games, (id, was, now) => {
    game = now else return true
    seat = after.players.get((id, tx.user_id))
    first_new = was?.city.launches.size else 0
    every new in first_new..game.city.launches.size {
      seat is some(player)
        and player.home == game.city.launches[new].home
        and player.launched.has(new)
        and player.launched.size <= game.launches_each
    }
  })
}

inline fn one_launch_in_a_generation(before: State, after: State, tx: Tx) -> Bool {
  all_edited_games(before, after, (id, earlier, later) => {
    added = later.city.launches.size - earlier.city.launches.size
    added <= 0
      or (added == 1
        and later.city.generation == earlier.city.generation
        and before.players.get((id, tx.user_id)) is some(player)
        and has_turn(earlier, player, tx.now))
  })
}

fn has_turn(game: Game, player: Player, now: Moment) -> Bool {
  town = game.city
  is_in_play(game, now) and player.launched.all(id => town.launched_in(id) != town.generation)
}

inline fn resistance_is_paid_for(before: State, after: State) -> Bool {
  after.players.all_changes(before.players, ((game_id, _), was, now) => {
    match (was, now, after.games.get(game_id)) {
      (some(earlier), some(later), some(game)) => pays_for_resists(earlier, later, game)
      (none, some(joining), _) => joining.resisting.is_empty()
      else => true
    }
  })
}

// Whether the player either begins no resistance and spends nothing, or begins one and pays for it.
fn pays_for_resists(earlier: Player, later: Player, game: Game) -> Bool {
  if earlier.resisting.has_all(later.resisting) {
    return later.resists_spent == earlier.resists_spent
  }

  later.resists_spent == earlier.resists_spent + 1
    and later.resists_spent <= game.resists_each
    and later.resisting.any(new => {
      new < game.city.launches.size
        and not game.city.has_adopted(later.home, new)
        and later.resisting.all(id => id == new or earlier.resisting.has(id))
    })
}

// No classmate can end a resistance first, by `only_player_changes_seat`.
inline fn resisted_change_is_never_adopted(before: State, after: State) -> Bool {
  all_edited_games(before, after, (id, earlier, later) => {
    before.players_of(id).all(player => is_held_out(player, earlier.city, later.city))
  })
}

// Whether the player's home has gained none of the changes that they resist. Each of those had been
// launched, by `resistance_is_paid_for`.
fn is_held_out(player: Player, earlier: City, later: City) -> Bool {
  player.resisting.all(id => {
    id >= earlier.launches.size
      or later.has_adopted(player.home, id) == earlier.has_adopted(player.home, id)
  })
}

// A game records what a player has used as they leave, gives them just that if they come back, and
// keeps the record in between.
inline fn used_allowance_outlasts_seat(before: State, after: State) -> Bool {
  after.players.all_changes(before.players, ((game_id, member), was, now) => {
    game = after.games.get(game_id) else return true
    match (was, now) {
      (some(leaving), none) => not has_used_any(leaving) or is_on_record(game, member, leaving)
      (none, some(joining)) => is_on_record(game, member, joining)
      else => true
    }
  })
    and all_edited_games(before, after, (id, earlier, later) => {
      keeps_entries(earlier.leavers, later.leavers, before, id)
        and keeps_entries(earlier.leavers_resists, later.leavers_resists, before, id)
    })
}

fn has_used_any(player: Player) -> Bool {
  not player.launched.is_empty() or player.resists_spent > 0
}

// Whether the game's record of this member is just what the player has used.
fn is_on_record(game: Game, member: Str, player: Player) -> Bool {
  player.launched == (game.leavers.get(member) else [])
    and player.resists_spent == (game.leavers_resists.get(member) else 0)
}

// Whether the only entries that have changed are those of members who had a seat to give up.
inline fn keeps_entries<T: Equal>(
  earlier: Map<Text, T>,
  later: Map<Text, T>,
  before: State,
  game_id: Str,
) -> Bool {
  every member, entry in earlier {
    (later.get(member) is some(kept) and kept == entry) or before.players.has((game_id, member))
  }
}

// ## Limits

const max_games_each = 200
const max_players = 60

// A full class can use all of its launches. Only players who leave and are replaced can reach this.
const max_launches = 600

inline fn games_are_limited(after: State, tx: Tx) -> Bool {
  taught = after.games.count_by(it => it.teacher, tx.user_id)
  taught + after.players.count_by(it => it.member, tx.user_id) <= max_games_each
}

inline fn players_are_limited(before: State, after: State) -> Bool {
  after.players.all_changes(before.players, ((game_id, _), _, _) => {
    after.players.count_under(game_id) <= max_players
  })
}

inline fn launches_are_limited(before: State, after: State) -> Bool {
  after.games.all_new_values(
    before.games,
    game => game.city.launches.size,
    count => count <= max_launches,
  )
}
