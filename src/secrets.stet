// Proves that what a member is sent doesn't depend on what's kept from them. Each proof asks the
// same of two games that differ only in secrets. Nothing calls this code.
import ./ballot { Ballot }
import ./game { Game, Named, Plan, Report, Seat, differ_in_secrets, have_same_living }
import ./notebook { Notebook }
import ./refusal { Refusal }
import ./views

pub fn a_view_keeps_secrets(id: Str, one: Game, other: Game, member: Str) -> Bool {
  proved require differ_in_secrets(one, other, member)
  claim result

  proof game.secrets_stay_in(one, other, member)
  (shown, twin) = (views.of_game(id, one, member), views.of_game(id, other, member))
  prove shown.players == twin.players
  prove shown.days == twin.days
  shown == twin
}

type Answer = told(Report) | refused(Refusal)

fn ask_for_report(game: Game, member: Str, number: Int) -> Answer {
  :told(game.report_for(member, number) catch refusal { return :refused(refusal) })
}

// A report is meant to tell of the others' walks, so those are the same here.
pub fn a_report_keeps_secrets(one: Game, other: Game, member: Str, number: Int) -> Bool
    fails nothing {
  proved require differ_in_secrets(one, other, member) and one.nights == other.nights
  claim result

  proof game.secrets_stay_in(one, other, member)
  ask_for_report(one, member, number) == ask_for_report(other, member, number)
}

type Entry = written(Notebook) | refused(Refusal)

fn ask_for_notebook(game: Game, member: Str, number: Int, sworn: [Plan?]) -> Entry {
  :written(game.notebook_for(member, number, sworn) catch refusal { return :refused(refusal) })
}

// Here the others' walks may differ in any way that leaves this member's report the same.
pub fn a_notebook_keeps_secrets(
  one: Game,
  other: Game,
  member: Str,
  number: Int,
  sworn: [Plan?],
) -> Bool fails nothing {
  proved require differ_in_secrets(one, other, member) and have_same_living(one, other, number)
  claim result

  proof game.secrets_stay_in(one, other, member)
  proof game.notebooks_agree(one, other, member, number, sworn)
  if ask_for_report(one, member, number) != ask_for_report(other, member, number) { return true }
  ask_for_notebook(one, member, number, sworn) == ask_for_notebook(other, member, number, sworn)
}

// All else that a route asks of a game that's been dealt. Add a case for each new one.
pub type Action =
  | plan(number: Int, plan: Plan)
  | vote(number: Int, choice: Ballot)
  | speak(number: Int)
  | swear(number: Int, claimed: Plan, sworn: List<Plan?>)
  | read_report(of: Seat, number: Int)
  | join(name: Text)
  | unseat(named: Named)
  | act_as_host

fn refusal_of(take game: Game, member: Str, action: Action, now: Moment) -> Refusal? {
  {
    match action {
      :plan(number, plan) => game.plan(member, number, plan, now)
      :vote(number, choice) => game.vote(member, number, choice, now)
      :speak(number) => _ = game.speaker(member, number, now)
      :swear(number, claimed, sworn) => _ = game.check_alibi(member, number, claimed, sworn, now)
      :read_report(seat, number) => _ = game.revealed_report(seat, number)
      :join(name) => game.join(member, name)
      :unseat(named) => game.unseat(member, named)
      :act_as_host => game.check_host_in_lobby(member)
    }
  } catch refusal {
    return refusal
  }

  none
}

pub fn a_refusal_keeps_secrets(
  one: Game,
  other: Game,
  member: Str,
  action: Action,
  now: Moment,
) -> Bool fails nothing {
  proved require differ_in_secrets(one, other, member)
  claim result

  proof game.secrets_stay_in(one, other, member)
  refusal_of(one, member, action, now) == refusal_of(other, member, action, now)
}

// An alibi is public, so whether it's accepted mustn't depend even on its own player's secrets.
pub fn an_alibi_keeps_secrets(
  one: Game,
  other: Game,
  onlooker: Str,
  member: Str,
  action: Action,
  now: Moment,
) -> Bool fails nothing {
  proved require differ_in_secrets(one, other, onlooker) and action is :swear(_, _, _)
  claim result

  proof game.secrets_stay_in(one, other, onlooker)
  refusal_of(one, member, action, now) == refusal_of(other, member, action, now)
}
