import ./samples { dealt, now, walk_along }

test "a game looks the same to a villager or the host, whoever has the other roles" {
  var one = dealt(6, [:villager, :mischief_maker, :mischief_maker, :lookout])
  var other =
    dealt(6, [:villager, :lookout, :villager, :villager, :mischief_maker, :mischief_maker])
  one.plan("bo", 1, :walk(walk_along("Bx", :douse_lamp)), now)
  viewer = each("ann", "host")
  for _ in 0..25 {
    expect of_game("g", one, viewer) == of_game("g", other, viewer)
    expect of_game("g", one, "bo") != of_game("g", other, "bo")
    one.time_out(now)
    other.time_out(now)
  }
}
