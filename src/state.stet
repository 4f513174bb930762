// The stored data, and the rules that every change to it has to pass.
import server/saved_state { Tx }
import server/store
import ./game { Game }

pub data GameIndexes { host: store.Index<Text>, member: store.Index<Text>, deadline: store.Due }

pub GameIndexes is store.Indexes<Text, Game> {
  fn add_keys(edit self, _id: Text, game: Game) {
    @deadline.add(game.deadline())
    @host.add(game.host)
    @member.add(game.host)
    for player in game.players {
      if player.member != game.host { @member.add(player.member) }
    }
  }
}

pub type State { pub games: store.Table<Text, Game, store.InMemory, GameIndexes> = store.Table() }
pub State is store.Tables

pub const database = saved_state.Database<State>.new()

const max_hosted_games = 1_000

pub State is saved_state.Stored {
  keeps_members = true

  fn rules(before: State, after: State, edit tx: Tx) {
    // A new table won't compile until it's listed here.
    State { games } = after

    within_quota = games.all_new_values(
      before.games,
      game => game.host,
      host => games.count_by(it => it.host, host) <= max_hosted_games,
    )

    tx.guard_rule("a host's games are limited", within_quota, message: "You host too many games.")
  }
}
