// Who has won. This is only asked after a vote, so the village always gets to answer a theft.
import ./roles { Team }

// The first two count living players.
pub data Standing {
  mischief_makers: Size,
  others: Size,
  bells_stolen: Size,
  bells: Size,
  is_last_day: Bool,
}

pub fn bells_to_win(bells: Size) -> Size { bells / 2 + 1 }

pub fn Standing.winner(self) -> Team? {
  claim if @is_last_day { result is not none }

  if @mischief_makers == 0 { return :village }
  if @bells_stolen >= bells_to_win(@bells) or @mischief_makers >= @others { return :mischief }
  if @is_last_day { :village } else { none }
}

const midway = Standing {
  mischief_makers: 2,
  others: 3,
  bells_stolen: 2,
  bells: 4,
  is_last_day: false,
}

expect midway.winner() is none
expect Standing { ..midway, is_last_day: true }.winner() == :village
expect Standing { ..midway, others: 2 }.winner() == :mischief
expect Standing { ..midway, bells_stolen: 3, is_last_day: true }.winner() == :mischief
expect Standing { ..midway, bells_stolen: 4, mischief_makers: 0 }.winner() == :village
