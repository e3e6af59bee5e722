// The deserts on offer: six crossings from dawn to night, and a wild one for every seed.
import ./picture/light { Hour }
import ./rules/course { Spacing }
import ./rules/desert { Desert, ForkCount, Recipe }

pub table Crossing | title: Str     | hour: Hour | seed: u32 | forks: ForkCount | spacing: Spacing {
  first_light      | "First Light"  | :dawn      | 9         | 1                | 50
  broken_road      | "Broken Road"  | :morning   | 6         | 2                | 56
  devils_noon      | "Devil’s Noon" | :noon      | 2         | 3                | 58
  long_strides     | "Long Strides" | :afternoon | 3         | 3                | 64
  ember_mile       | "Ember Mile"   | :sunset    | 4         | 4                | 64
  moon_run         | "Moon Run"     | :night     | 8         | 5                | 64
}

pub type Seed = Int where 1 <= it <= 999_999, "A seed is a whole number from 1 to 999999."

pub type Level = crossing(Crossing) | wild(Seed)

pub fn Level.title(self) -> Text {
  match self {
    :crossing(crossing) => crossing.title
    :wild(seed) => "Wild desert {seed}"
  }
}

// Records are saved under this name.
pub fn Level.key(self) -> Text {
  match self {
    :crossing(crossing) => crossing.name
    :wild(seed) => "wild_{seed}"
  }
}

pub proof fn no_two_levels_share_a_record(one: Level, other: Level) {
  claim (one.key() == other.key()) == (one == other)
}

pub fn Level.hour(self) -> Hour {
  match self {
    :crossing(crossing) => crossing.hour
    :wild(seed) => Hour.all[seed % Hour.all.size]
  }
}

pub fn Level.recipe(self) -> Recipe {
  // Links to wild deserts have been shared, so this has to stay as it is for every seed.
  claim if self is :wild(seed) {
    result.seed == seed and result.forks == 3 and result.widest_spacing == 62 and result.has_devils
  }

  // Only a wild desert with an even seed begins with a camp on the branch that has the water.
  claim result.has_first_camp_by_water == (self is :wild(seed) and seed % 2 == 0)

  match self {
    :crossing(crossing) => Recipe {
      seed: crossing.seed,
      forks: crossing.forks,
      widest_spacing: crossing.spacing,
      has_devils: Int(crossing) >= Int(Crossing.devils_noon),
    }
    :wild(seed) => Recipe {
      seed: u32(seed),
      forks: 3,
      widest_spacing: 62,
      has_devils: true,
      has_first_camp_by_water: seed % 2 == 0,
    }
  }
}

pub fn Level.desert(self) -> Desert { Desert(@recipe()) }

pub fn Crossing.desert(self) -> Desert { Level.crossing(self).desert() }

pub fn Level.next(self) -> Level? {
  :crossing(crossing) = self else return none
  Level.crossing(try Crossing.all.get(Int(crossing) + 1))
}
