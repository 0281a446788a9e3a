// What privacy.stet has to say about the private tables: how two states may differ, and which
// lookups then agree.
part of state

// Whether `other` has the same games and players, though any of them may have another goal.
pub spec fn State.is_same_but_for_goals(self, other: State) -> Bool {
  same_games = every id: Text { identical(@games.row(id), other.games.row(id)) }
  same_games and every key: SeatKey {
    match (@players.row(key), other.players.row(key)) {
      (some(ours), some(theirs)) => identical(ours, Player { ..theirs, goal: ours.goal })
      (ours, theirs) => ours is none and theirs is none
    }
  }
}

// Whether the two agree on each goal that this member may know: their own, and those in a finished
// game that they taught.
pub spec fn State.agrees_on_goals_known_to(self, other: State, member: Str) -> Bool {
  every key: SeatKey {
    if key.1 == member or @has_debrief(member, key.0) {
      @players.row(key)?.goal == other.players.row(key)?.goal
    }
  }
}

// This doesn't call `is_teacher` or `is_over`, or a slip there would change the rule as well.
pub spec fn State.has_debrief(self, member: Str, game_id: Str) -> Bool {
  @games.row(game_id) is some(game)
    and game.teacher == member
    and game.city.generation > game.nights
}

pub proof fn same_seats(a: State, b: State, game_id: Str) {
  require a.is_same_but_for_goals(b)

  spec ours = a.players.keys_in(:under(game_id))
  spec theirs = b.players.keys_in(:under(game_id))
  claim ours == theirs

  same_members_sorted(ours, theirs, (first, second) => first < second)
}

pub proof fn same_resisted(a: State, b: State, game_id: Str) {
  require a.is_same_but_for_goals(b)
  claim if a.resisted_in(game_id) returns ours {
    if b.resisted_in(game_id) returns theirs { identical(ours, theirs) }
  }

  same_seats(a, b, game_id)
  prove if a.stands_in(game_id) returns ours {
    if b.stands_in(game_id) returns theirs { identical(ours, theirs) }
  }
}

pub proof fn same_debrief(a: State, b: State, member: Str, game_id: Str) {
  require a.is_same_but_for_goals(b) and a.agrees_on_goals_known_to(b, member)
  claim if a.has_debrief(member, game_id) {
    if a.players_of(game_id) returns ours {
      if b.players_of(game_id) returns theirs { identical(ours, theirs) }
    }
  }

  same_seats(a, b, game_id)
}

pub proof fn same_seat_found(a: State, b: State, member: Str, code: Str, neighborhood: Text?) {
  require a.is_same_but_for_goals(b)
  claim if a.find_seat(member, code, neighborhood) returns ours {
    if b.find_seat(member, code, neighborhood) returns theirs { identical(ours, theirs) }
  }

  same_lookups(a, b)
}

pub proof fn same_lookups(a: State, b: State) {
  require a.is_same_but_for_goals(b)
  claim every id: Text {
    if a.homes_in(id) returns ours {
      if b.homes_in(id) returns theirs { identical(ours, theirs) }
    }
  } by {
    same_seats(a, b, id)
  }

  claim every code: Text {
    if a.games.find(it => it.code, code) returns ours {
      if b.games.find(it => it.code, code) returns theirs { identical(ours, theirs) }
    }
  }
}
