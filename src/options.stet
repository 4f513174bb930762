// What a host may choose about a game, apart from its village and its roles.
import json { Json }
import ./walk

pub type NightLength = Int where 20 <= it <= walk.longest_night

pub data Options is Json {
  minutes_to_dawn: NightLength = 60,  // in the village's time
}
