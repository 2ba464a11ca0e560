// What a year's weather does to the barley, the granary and the Keeper. Nothing here is random.
import ./register { Storm }

pub const sheaves_eaten = 2
pub const best_harvest = 4
const granary_size = 6
pub const harm_withstood = 2
const harm_to_wreck_granary = 12
const ruinous_excess = 4

// A famine this early in a reign is blamed on the last Keeper.
pub const years_of_grace = 10

pub data Exposure { water: Int = 0, warmth: Int = 0, harm: Int = 0 }
pub type Blight = drought | gloom | flood | flattening
pub data Harvest { sheaves: Int, blight: Blight? = none }
pub data Outcome { harvest: Harvest, stores: Int, is_famine: Bool, is_granary_wrecked: Bool }

pub fn reaches_fields(storm: Storm) -> Bool {
  match storm.habit {
    :steady | :violent | :brittle => true
    :tardy | :wandering | :intrusive => false
  }
}

// What one storm does to the fields.
pub spec fn is_felt(storm: Storm) -> Bool { storm.habit is not :tardy | :wandering | :intrusive }

pub spec fn water_of(storm: Storm) -> Int {
  if is_felt(storm) { storm.weather.water } else { 0 }
}

pub spec fn warmth_of(storm: Storm) -> Int {
  if is_felt(storm) { storm.weather.warmth } else { 0 }
}

pub spec fn harm_of(storm: Storm) -> Int {
  if storm.habit == :violent {
    storm.weather.harm + 3
  } else if is_felt(storm) {
    storm.weather.harm
  } else {
    0
  }
}

pub fn exposure_to(storms: [Storm]) -> Exposure {
  claim result.water == storms.sum(storm => water_of(storm))
  claim result.warmth == storms.sum(storm => warmth_of(storm))
  claim result.harm == storms.sum(storm => harm_of(storm))
  claim if storms.is_empty() { result == Exposure {} }

  felt = storms.filter(reaches_fields)
  Exposure {
    water: felt.sum(storm => storm.weather.water),
    warmth: felt.sum(storm => storm.weather.warmth),
    harm: felt.sum(storm => storm.weather.harm + if storm.habit == :violent { 3 } else { 0 }),
  }
}

// A sheaf is lost for each unit of harm past two, and each of water that's over three past warmth.
pub spec fn sheaves_from(water: Int, warmth: Int, harm: Int) -> Int {
  max(min(min(water, warmth), 4) - max(harm - 2, 0) - max(water - warmth - 3, 0), 0)
}

spec fn is_enough(year: Exposure) -> Bool { sheaves_from(year.water, year.warmth, year.harm) >= 2 }

// The same year without its rough weather, or without its flood.
spec fn calmed(year: Exposure) -> Exposure { Exposure { ..year, harm: 0 } }

spec fn drained(year: Exposure) -> Exposure {
  Exposure { ..year, water: min(year.water, year.warmth) }
}

// Barley grows by whichever it has less of, water or warmth.
pub fn reap(exposure: Exposure) -> Harvest {
  claim 0 <= result.sheaves <= best_harvest
  claim (result.blight is not none) == (result.sheaves < sheaves_eaten)
  claim if exposure.water == 0 or exposure.warmth == 0 { result.sheaves == 0 }
  claim result.sheaves == sheaves_from(exposure.water, exposure.warmth, exposure.harm)

  // A failure is never blamed on something that didn't happen.
  claim match result.blight {
    some(:drought) => exposure.water < 2
    some(:gloom) => exposure.warmth < 2
    some(:flood) => exposure.water > exposure.warmth + 3
    some(:flattening) => exposure.harm > 2
    none => true
  }

  // Nor on something that didn't matter. The barley would have done without it, or else it was
  // enough to ruin the barley by itself.
  claim if result.blight == :flood {
    is_enough(drained(exposure)) or not is_enough(calmed(exposure))
  }

  claim if result.blight == :flattening {
    is_enough(calmed(exposure)) or not is_enough(drained(exposure))
  }

  grown = min(min(exposure.water, exposure.warmth), best_harvest)
  drowned = max(exposure.water - exposure.warmth - ruinous_excess + 1, 0)
  flattened = max(exposure.harm - harm_withstood, 0)
  sheaves = max(grown - drowned - flattened, 0)
  if sheaves >= sheaves_eaten { return Harvest { sheaves } }

  blight: Blight = if grown < sheaves_eaten {
    if exposure.water <= exposure.warmth { :drought } else { :gloom }
  } else if grown - drowned < sheaves_eaten and grown - flattened >= sheaves_eaten {
    :flood
  } else {
    :flattening
  }

  Harvest { sheaves, blight }
}

// The valley eats two sheaves, and stores up to six. Twelve units of harm wreck the granary.
pub spec fn follows_from(year: Outcome, stores: Int, water: Int, warmth: Int, harm: Int) -> Bool {
  food = sheaves_from(water, warmth, harm) + if harm >= 12 { 0 } else { stores }
  year.harvest.sheaves == sheaves_from(water, warmth, harm)
    and year.is_granary_wrecked == (harm >= 12)
    and year.is_famine == (food < 2)
    and year.stores == if food < 2 { 0 } else { min(food - 2, 6) }
}

pub fn outcome(stores: Int, exposure: Exposure) -> Outcome {
  require stores >= 0
  claim result.harvest == reap(exposure)
  claim result.is_famine
    == (result.harvest.sheaves + (if result.is_granary_wrecked { 0 } else { stores })
      < sheaves_eaten)
  claim follows_from(result, stores, exposure.water, exposure.warmth, exposure.harm)

  // Grain never comes from nowhere, and nobody starves while there's any left.
  claim 0 <= result.stores <= stores + result.harvest.sheaves
  claim if result.is_famine { result.stores == 0 and result.harvest.blight is not none }

  // Nor does anyone starve in a calm year with moderate rain and sun.
  claim if 2 <= exposure.water <= 4 and 2 <= exposure.warmth <= 4 and exposure.harm == 0 {
    not result.is_famine
  }

  harvest = reap(exposure)
  is_granary_wrecked = exposure.harm >= harm_to_wreck_granary
  food = harvest.sheaves + if is_granary_wrecked { 0 } else { stores }
  Outcome {
    harvest,
    stores: (food - sheaves_eaten).clamp(0, granary_size),
    is_famine: food < sheaves_eaten,
    is_granary_wrecked,
  }
}

// The last of these years is a famine that wrecked the granary, or is at least the second famine
// after the first ten years.
pub spec fn ends_in_overthrow(reign: [Outcome]) -> Bool {
  last = reign.last() else return false
  last.is_famine
    and (last.is_granary_wrecked
      or (reign.size > 10 and reign[10..].count(year => year.is_famine) >= 2))
}

// `reign` has the outcome of each of the Keeper's years so far. The valley forgives one famine,
// unless the granary was wrecked.
pub fn is_overthrown(reign: [Outcome]) -> Bool {
  claim result == ends_in_overthrow(reign)
  claim if result { reign.last() is some(last) and last.is_famine }

  this_year = reign.last() else return false
  blamed = reign[min(years_of_grace, reign.size)..].count(year => year.is_famine)
  this_year.is_famine and (this_year.is_granary_wrecked or blamed >= 2)
}
