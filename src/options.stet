// What a host may choose about a game, apart from its village and its roles.
import json { Json }
import ./walk

pub type NightLength = Int where 20 <= it <= walk.longest_night
pub type NightCount = Int where 1 <= it <= 30

pub data Options is Json {
  minutes_to_dawn: NightLength = 60,  // in the village's time
  nights: NightCount = 5,
}
