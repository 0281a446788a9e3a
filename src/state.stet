// The stored data, and the rules that every change to it has to pass. The tables are private, so
// the routes reach them only through this module.
part access

import error
import server/http { SignedIn }
import server/saved_state { Tx }
import server/store
import ./city { City }

pub data Game { teacher: Text, title: Text, city: City }

data GameIndexes { teacher: store.Index<Text> }

GameIndexes is store.Indexes<Text, Game> {
  fn add_keys(edit self, _id: Text, game: Game) { @teacher.add(game.teacher) }
}

pub type State { games: store.Table<Text, Game, store.InMemory, GameIndexes> = store.Table() }
pub State is store.Tables

pub const database = saved_state.Database<State>.new()

const max_games_each = 100

pub State is saved_state.Stored {
  keeps_members = true

  fn rules(before: State, after: State, edit tx: Tx) {
    State { games } = after  // A new table won't compile until it's listed here.

    only_its_teacher = games.all_changes(before.games, (_, was, now) => {
      was?.teacher == now?.teacher
        or (was is none and now?.teacher == tx.user_id)
        or (now is none and was?.teacher == tx.user_id)
    })

    tx.guard_rule("only its teacher makes or deletes a game", only_its_teacher)

    tx.guard_rule(
      "a teacher's games are limited",
      games.count_by(it => it.teacher, tx.user_id) <= max_games_each,
      message: "You teach too many games. Delete one first.",
    )
  }
}

// Returns the new game's id.
pub fn State.add_game(edit self, edit tx: Tx, take game: Game) -> Text {
  id = tx.new_id()
  @games.insert(id, game)
  id
}

// Deletes what a removed member leaves behind. The library calls it as that member.
pub fn State.remove_member(edit self, edit tx: Tx, _member_id: Str) {
  State { games: _ } = self  // A new table won't compile until it's listed here.
  for id in @games.all_with_key(it => it.teacher, tx.user_id).keys() { @games.remove(id) }
}
