// What each player is dealt in secret, and what they wear for all to see.
import json { Json }
import random
import ./refusal { Refusal }

pub type Team = village | mischief

pub table Role   | team: Team {
  villager       | :village
  lookout        | :village
  mischief_maker | :mischief
}

pub const min_players = 4
pub const max_players = 25

pub type RoleCount = Int where 0 <= it <= max_players

// How many players get each special role. The rest are villagers.
pub data Deck is Json { mischief_makers: RoleCount, lookouts: RoleCount = 0 }

// Returns a role for each seat.
pub fn Deck.shuffled(self, player_count: Size, edit rng: random.Rng) -> List<Role> {
  if player_count < min_players { fail Refusal.too_few_players }
  if not 0 < 2 * @mischief_makers < player_count { fail Refusal.unfair_deck }
  if @mischief_makers + @lookouts > player_count { fail Refusal.unfair_deck }

  var roles = List.filled(@mischief_makers, Role.mischief_maker)
  roles.grow_by(@lookouts, :lookout)
  roles.grow_to(player_count, :villager)
  rng.shuffle(edit roles)
  roles
}

pub type Cloak = red | green | blue | yellow | gray
pub type Boots = clogs | hobnails | slippers | sandals | galoshes
pub data Outfit { cloak: Cloak, boots: Boots }

// Everyone shares their cloak with someone and their boots with someone, so neither gives a walker
// away by itself. An outfit is public, so it mustn't depend on a role.
pub fn outfit_for(seat: Size, player_count: Size) -> Outfit {
  require min_players <= player_count <= max_players

  styles = player_count.isqrt()
  Outfit { cloak: Cloak.all[seat % styles], boots: Boots.all[seat / styles % styles] }
}
