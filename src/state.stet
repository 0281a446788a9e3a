// The stored data, and the rules that every change to it has to pass. The tables are private, so
// the routes reach them only through this module.
part access, roster

import error
import server/http { SignedIn }
import server/saved_state { Tx }
import server/store
import ./city { City, Place }
import ./setup

// `teacher` is a member's id, and `code` is what players join with.
pub data Game { teacher: Text, title: Text, code: Text, city: City }

data GameIndexes { teacher: store.Index<Text>, code: store.Index<Text> }

GameIndexes is store.Indexes<Text, Game> {
  fn add_keys(edit self, _id: Text, game: Game) {
    @teacher.add(game.teacher)
    @code.add_unique(game.code)
  }
}

pub data Player { name: Text, home: Place }

// A game's id, and a member's.
type SeatKey = (Text, Text)

data PlayerIndexes { member: store.Index<Text> }

PlayerIndexes is store.Indexes<SeatKey, Player> {
  fn add_keys(edit self, key: SeatKey, _player: Player) { @member.add(key.1) }
}

pub type State {
  games: store.Table<Text, Game, store.InMemory, GameIndexes> = store.Table(),
  players: store.Table<SeatKey, Player, store.InMemory, PlayerIndexes> = store.Table(),
}

pub State is store.Tables

pub const database = saved_state.Database<State>.new()

const max_games_each = 200
const max_players = 60

pub State is saved_state.Stored {
  keeps_members = true

  fn rules(before: State, after: State, edit tx: Tx) {
    State { games, players } = after  // A new table won't compile until it's listed here.

    only_its_teacher = games.all_changes(before.games, (_, was, now) => {
      was?.teacher == now?.teacher
        or (was is none and now?.teacher == tx.user_id)
        or (now is none and was?.teacher == tx.user_id)
    })

    tx.guard_rule("only its teacher makes or deletes a game", only_its_teacher)

    only_own_seat = players.all_changes(before.players, ((game_id, member), _, now) => {
      member == tx.user_id or (now is none and before.is_teacher(tx.user_id, game_id))
    })

    tx.guard_rule("only a player changes their seat, though a teacher may remove it", only_own_seat)

    seats_have_games = players.all_changes(
      before.players,
      ((game_id, _), _, now) => now is none or games.has(game_id),
    )
      and games.all_changes(
        before.games,
        (id, _, now) => now is not none or players.count_under(id) == 0,
      )
    tx.guard_rule("a seat is in a game that exists", seats_have_games)

    // A request can break the rest, so they have messages.
    tx.guard_rule(
      "a member's games are limited",
      games.count_by(it => it.teacher, tx.user_id) + players.count_by(it => it.member, tx.user_id)
        <= max_games_each,
      message: "You're in too many games.",
    )

    tx.guard_rule(
      "a game's players are limited",
      players.all_changes(
        before.players,
        ((game_id, _), _, _) => players.count_under(game_id) <= max_players,
      ),
      message: "This game is full.",
    )
  }
}

// Returns the new game's id.
pub fn State.add_game(edit self, edit tx: Tx, take game: Game) -> Text {
  id = tx.new_id()
  @games.insert(id, game)
  id
}

pub fn State.delete_game(edit self, teacher: Teacher) { @erase_game(teacher.game_id) }

fn State.erase_game(edit self, id: Str) {
  @games.remove(id)
  _ = @players.remove_range(:under(id))
}

// Deletes a removed member's games and seats. The library calls it as that member.
pub fn State.remove_member(edit self, edit tx: Tx, _member_id: Str) {
  State { games: _, players: _ } = self  // A new table won't compile until it's listed here.
  for id in @games.all_with_key(it => it.teacher, tx.user_id).keys() { @erase_game(id) }
  for key in @players.all_with_key(it => it.member, tx.user_id).keys() { @players.remove(key) }
}
