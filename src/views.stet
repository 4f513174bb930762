// What clients are sent. These types are apart from the stored ones, so that a field that's added
// to a Game isn't sent by accident.
import json { Json }
import ./ballot { Ballot }
import ./game { Game, PastDay, Phase, Seat }
import ./options { Options }
import ./roles { Boots, Cloak, Deck, Role, Team }
import ./victory
import ./village { Kind, PlaceId, Village }
import ./walk { Errand, Outing }

data PlaceView { mark: Text, name: Text, kind: Kind, lamp: Bool, lanes_to: List<Text> }

data PlayerView {
  name: Text,
  home: Text,
  cloak: Cloak?,
  boots: Boots?,
  role: Role?,
  banished: Bool,
}

data NightView { number: Int, stolen_bells: List<Text> }

data VoteView { by: Text, banish: Text? }  // An abstention names nobody.
data DayView { number: Int, votes: List<VoteView>, banished: Text? }

pub data WalkView is Json {
  route: List<Text>,
  errand: Errand,
  leave_at: Int,
  lantern: Bool,
  arrives_at: Int,
  in_time: Bool,
}

type PlanView = sleep | walk(WalkView)

pub data GameView is Json {
  id: Text,
  title: Text,
  phase: Text,
  winner: Team?,
  round: Int,
  deadline: Moment?,
  overtimes: Size,
  options: Options,
  deck: Deck?,
  bells_to_win: Int,
  drawing: List<Text>,
  places: List<PlaceView>,
  players: List<PlayerView>,
  nights: List<NightView>,
  days: List<DayView>,
  votes_today: List<VoteView>,
  your_plan: PlanView?,
}

// The game as one member may see it.
pub fn of_game(id: Str, game: Game, member: Str) -> GameView {
  // Each player is shown with the house and the outfit that their walks are replayed with.
  claim result.players.size == game.players.size
  claim every seat, shown in result.players {
    shown.name == game.players[seat].name
      and shown.home == game.village.label(game.home(seat)).mark
      and shown.cloak == game.outfit(seat)?.cloak
      and shown.boots == game.outfit(seat)?.boots
  }

  names = game.players.map(player => player.name)
  GameView {
    id,
    title: game.title,
    phase: phase_name(game.phase),
    winner: if game.phase is :over(team) { team } else { none },
    round: game.round(),
    deadline: game.deadline(),
    overtimes: game.overtimes,
    options: game.options,
    deck: game.deck,
    bells_to_win: victory.bells_to_win(game.village.all_of(:belfry).size),
    drawing: game.village.rows.map(row => row),
    places: places_of(game.village),
    players: game.seats().map(seat => of_player(game, seat, member)),
    nights: List.filled_by(game.nights.size, i => {
      NightView { number: i + 1, stolen_bells: marks(game.village, game.nights[i].stolen_bells) }
    }),
    days: of_days(names, game.days),
    votes_today: votes(names, game.ballots()),
    your_plan: game.plan_of(member).map(plan => match plan {
      :sleep => PlanView.sleep
      :walk(planned) => :walk(of_walk(game.village, game.outing(planned)))
    }),
  }
}

table phase_name(phase: Phase) -> Str {
  :lobby    => "lobby"
  :night(_) => "night"
  :day(_)   => "day"
  :over(_)  => "over"
}

fn of_player(game: Game, seat: Seat, member: Str) -> PlayerView {
  outfit = game.outfit(seat)
  PlayerView {
    name: game.players[seat].name,
    home: game.village.label(game.home(seat)).mark,
    cloak: outfit?.cloak,
    boots: outfit?.boots,
    role: game.role_known_to(member, seat),
    banished: game.players[seat].is_banished,
  }
}

fn of_days(names: [Text], days: [PastDay]) -> List<DayView> {
  List.filled_by(days.size, i => DayView {
    number: i + 1,
    votes: votes(names, days[i].ballots),
    banished: days[i].banished.map(seat => names[seat]),
  })
}

fn votes(names: [Text], ballots: [Ballot?]) -> List<VoteView> {
  var shown = List<VoteView>()
  for seat, by in names {
    choice = ballots[seat] else continue
    banish: Text? = if choice is :against(accused) { names[accused] } else { none }
    shown.push(VoteView { by, banish })
  }

  shown
}

fn places_of(village: Village) -> List<PlaceView> {
  village.ids().map(id => {
    label = village.label(id)
    lanes_to = marks(village, village.neighbors(id))
    PlaceView { mark: label.mark, name: label.name, kind: label.kind, lamp: label.lamp, lanes_to }
  })
}

fn marks(village: Village, places: [PlaceId]) -> List<Text> {
  places.map(id => village.label(id).mark)
}

pub fn of_walk(village: Village, outing: Outing) -> WalkView {
  WalkView {
    route: marks(village, outing.walk.route),
    errand: outing.walk.errand,
    leave_at: outing.walk.leave_at,
    lantern: outing.walk.lantern,
    arrives_at: outing.arrival(),
    in_time: outing.is_in_time(),
  }
}
