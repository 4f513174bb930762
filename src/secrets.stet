// Proves that what a member is sent doesn't depend on what's kept from them. Each proof asks the
// same of two games that differ only in secrets. Nothing calls this code.
import ./ballot { Ballot }
import ./game { Game, Plan, Report, Seat, differ_in_secrets }
import ./refusal { Refusal }
import ./views

pub fn a_view_keeps_secrets(id: Str, one: Game, other: Game, member: Str) -> Bool {
  proved require differ_in_secrets(one, other, member)
  claim result

  proof game.secrets_stay_in(one, other, member)
  (shown, twin) = (views.of_game(id, one, member), views.of_game(id, other, member))
  prove shown.players == twin.players
  prove shown.days == twin.days
  shown == twin
}

type Answer = told(Report) | refused(Refusal)

fn ask_for_report(game: Game, member: Str, number: Int) -> Answer {
  :told(game.report_for(member, number) catch refusal { return :refused(refusal) })
}

// A report is meant to tell of the others' walks, so those are the same here.
pub fn a_report_keeps_secrets(one: Game, other: Game, member: Str, number: Int) -> Bool
    fails nothing {
  proved require differ_in_secrets(one, other, member) and one.nights == other.nights
  claim result

  proof game.secrets_stay_in(one, other, member)
  ask_for_report(one, member, number) == ask_for_report(other, member, number)
}

// All else that a route asks of a game that's been dealt. Add a case for each new one.
pub type Move =
  | plan(number: Int, plan: Plan)
  | vote(number: Int, choice: Ballot)
  | speak(number: Int)
  | read_report(of: Seat, number: Int)
  | join(name: Text)
  | unseat(name: Text)
  | act_as_host

fn refusal_of(take game: Game, member: Str, move: Move, now: Moment) -> Refusal? {
  {
    match move {
      :plan(number, plan) => game.plan(member, number, plan, now)
      :vote(number, choice) => game.vote(member, number, choice, now)
      :speak(number) => _ = game.speaker(member, number, now)
      :read_report(seat, number) => _ = game.revealed_report(seat, number)
      :join(name) => game.join(member, name)
      :unseat(name) => game.unseat(member, name)
      :act_as_host => game.check_host_in_lobby(member)
    }
  } catch refusal {
    return refusal
  }

  none
}

pub fn a_refusal_keeps_secrets(one: Game, other: Game, member: Str, move: Move, now: Moment) -> Bool
    fails nothing {
  proved require differ_in_secrets(one, other, member)
  claim result

  proof game.secrets_stay_in(one, other, member)
  refusal_of(one, member, move, now) == refusal_of(other, member, move, now)
}
