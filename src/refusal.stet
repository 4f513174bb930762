// Why a game may turn a member down. A case's name is the code that the client is sent.
import error

pub table Refusal  | status: u16 | message: Literal {
  not_host         | 403         | "only the host may do that"
  no_such_player   | 404         | "nobody of that name plays in this game"
  already_seated   | 409         | "you've joined this game already"
  turned_away      | 403         | "the host has turned you away from this game"
  village_full     | 409         | "every house is taken"
  already_dealt    | 409         | "the roles have been dealt"
  too_few_players  | 409         | "a game needs at least four players"
  unfair_deck      | 409         | "deal at least one mischief maker, fewer than half, and one role a player"
  not_from_home    | 400         | "a route starts at your own house"
  no_such_lane     | 400         | "each place on a route has to be one lane from the last"
  wrong_place      | 400         | "that errand can't be done where the route ends"
  no_such_place    | 400         | "a route has a mark that isn't in the village"
  not_playing      | 403         | "you aren't playing in this game"
  not_your_errand  | 403         | "only a mischief maker may do that errand"
  wrong_time       | 409         | "that night or day isn't the one being played"
  bell_gone        | 409         | "that bell has been stolen already"
  no_such_night    | 404         | "no night of that number has ended"
  banished         | 403         | "you've been banished"
  already_banished | 409         | "that player has been banished already"
  missed_night     | 404         | "that player was banished before that night"
  not_over         | 403         | "reports are secret until the game is over"
  already_sworn    | 409         | "you've given your alibi for that night already"
}

pub fn Refusal.to_error(self) -> error.Error { error.new(@status, "{@message}", code: "{self}") }
