// Twenty members send all the retry keys that they can, and the others have to be able to go on.
import tasks
import ./floods { check_that_others_can_play, host_and_call_off, play_until_dawn, send_with_key }
import ./served { sign_up }

fn main() {
  var server = served.start()
  members = List.filled_by(20, i => sign_up("member{i}"))
  id = play_until_dawn(members[..4])

  _ = tasks.map_index(12, i => host_and_call_off(members[i], served.largest_game(), 2_000))
  _ = tasks.map_index(8, i => host_and_call_off(members[12 + i], floods.small_game(), 2_000))
  statuses = tasks.map_index(100_000, max_tasks: 50, i => {
    vote = "\{\"banish\":\"member{i % 4}\"}"
    send_with_key(members[0], "vote-{i}", "PUT", "/games/{id}/days/1/vote", vote).status
  })

  if statuses.any(status => status != 204) { panic("a vote was refused") }
  check_that_others_can_play("flo")

  server = served.kill_and_restart(server)
  check_that_others_can_play("gus")
  served.stop(server)
}
