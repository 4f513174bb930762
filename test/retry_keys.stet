// Twenty members send all the retry keys that they can, and the others have to be able to go on.
import exec
import settings
import tasks
import ./floods { check_that_others_can_play, host_and_call_off, play_until_dawn, send_with_key }
import ./served { sign_up, start }

fn main() {
  url = settings.url("URL") else panic("URL isn't set")
  var server = start()
  members = List.filled_by(20, i => sign_up(url, "member{i}"))
  id = play_until_dawn(members[..4])

  _ = tasks.map_index(12, i => host_and_call_off(members[i], served.new_game(), 2_000))
  _ = tasks.map_index(8, i => host_and_call_off(members[12 + i], floods.small_game(), 2_000))
  statuses = tasks.map_index(100_000, max_tasks: 50, i => {
    vote = "\{\"banish\":\"member{i % 4}\"}"
    send_with_key(members[0], "vote-{i}", "PUT", "/games/{id}/days/1/vote", vote).status
  })

  if statuses.any(status => status != 204) { panic("a vote was refused") }
  check_that_others_can_play(url, "flo")

  _ = exec.stop(server, :kill, 0s)
  server = start()
  check_that_others_can_play(url, "gus")
  if exec.stop(server, :term, 10s) is not :exited(0) { panic("the server didn't stop cleanly") }
}
