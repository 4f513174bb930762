// What a host may choose about a game, apart from its village and its roles.
import json { Json }
import ./walk

pub type NightLength = Int where 20 <= it <= walk.longest_night
pub type NightCount = Int where 1 <= it <= 30
pub type PhaseMinutes = Int where 1 <= it <= 30 * 24 * 60

pub data Options is Json {
  minutes_to_dawn: NightLength = 60,  // in the village's time
  nights: NightCount = 5,
  phase_minutes: PhaseMinutes = 24 * 60,  // in real time, for each night and each day
}

pub fn Options.phase_length(self) -> Duration { 1m * @phase_minutes }
