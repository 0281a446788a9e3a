// Proves that a forecast comes true. Nothing calls this code.
part of state

// Takes a player's forecast, passes the night as the job or the teacher's route does, and compares
// the forecast with the game that's then stored.
pub fn forecast_comes_true(
  edit state: State,
  viewer: Viewer,
  is_midnight: Bool,
  now: Moment,
) -> ProofOnly<Bool> fails nothing {
  claim result

  seat = viewer.as_player() catch _ { return proof_only(true) }
  forecast = forecasting.forecast_for(state, viewer, :tonight) catch _ { return proof_only(true) }
  today = state.game(viewer).city
  var tomorrow = copy today
  tomorrow.pass_night(state.resisted(viewer))
  if is_midnight {
    state.pass_midnight(viewer.game_id, now)
  } else {
    teacher = Teacher { game_id: viewer.game_id }
    state.end_generation(teacher, today.generation, now) catch _ { return proof_only(true) }
  }

  (game, player) = (state.game(viewer), state.player(seat))

  // Either way, the night that's stored is the one that the forecast passed in its copy.
  prove identical(game.city, tomorrow)
  same_words = forecast.words == scoring.alterations(today, game.city, player.home)
  prove same_words
  same_goal = forecast.goal == scoring.own_standing(game, player).goal
  spec same_arrivals = every id in 0..game.city.launches.size {
    forecast.incoming.any(entry => entry.number == id + 1 and entry.arrives)
      == (game.city.has_adopted(player.home, id) and not today.has_adopted(player.home, id))
  }

  proof_only(same_words and same_goal and same_arrivals)
}
