// What a year's weather does to the barley, the granary and the Keeper. Nothing here is random.
import ./register { Storm }

pub const sheaves_eaten = 2
pub const best_harvest = 4
const granary_size = 6
pub const harm_withstood = 2
const harm_to_wreck_granary = 12
const ruinous_excess = 4

// A famine this early in a reign is blamed on the last Keeper.
pub const years_of_grace = 10

pub data Exposure { water: Int = 0, warmth: Int = 0, harm: Int = 0 }
pub type Blight = drought | gloom | flood | flattening
pub data Harvest { sheaves: Int, blight: Blight? = none }
pub data Outcome { harvest: Harvest, stores: Int, is_famine: Bool, is_granary_wrecked: Bool }

pub fn reaches_fields(storm: Storm) -> Bool {
  match storm.habit {
    :steady | :violent | :brittle => true
    :tardy | :wandering | :intrusive => false
  }
}

pub fn exposure_to(storms: [Storm]) -> Exposure {
  claim if storms.is_empty() { result == Exposure {} }

  felt = storms.filter(reaches_fields)
  Exposure {
    water: felt.sum(storm => storm.weather.water),
    warmth: felt.sum(storm => storm.weather.warmth),
    harm: felt.sum(storm => storm.weather.harm + if storm.habit == :violent { 3 } else { 0 }),
  }
}

// Barley grows by whichever it has less of, water or warmth.
pub fn reap(exposure: Exposure) -> Harvest {
  claim 0 <= result.sheaves <= best_harvest
  claim (result.blight is not none) == (result.sheaves < sheaves_eaten)
  claim if exposure.water == 0 or exposure.warmth == 0 { result.sheaves == 0 }

  grown = min(min(exposure.water, exposure.warmth), best_harvest)
  drowned = max(exposure.water - exposure.warmth - ruinous_excess + 1, 0)
  flattened = max(exposure.harm - harm_withstood, 0)
  sheaves = max(grown - drowned - flattened, 0)
  if sheaves >= sheaves_eaten { return Harvest { sheaves } }

  blight: Blight = if grown < sheaves_eaten {
    if exposure.water <= exposure.warmth { :drought } else { :gloom }
  } else if flattened > 0 {
    :flattening
  } else {
    :flood
  }

  Harvest { sheaves, blight }
}

pub fn outcome(stores: Int, exposure: Exposure) -> Outcome {
  require stores >= 0
  claim result.harvest == reap(exposure)
  claim result.is_famine
    == (result.harvest.sheaves + (if result.is_granary_wrecked { 0 } else { stores })
      < sheaves_eaten)

  // Grain never comes from nowhere, and nobody starves while there's any left.
  claim 0 <= result.stores <= stores + result.harvest.sheaves
  claim if result.is_famine { result.stores == 0 and result.harvest.blight is not none }

  // Nor does anyone starve in a calm year with moderate rain and sun.
  claim if 2 <= exposure.water <= 4 and 2 <= exposure.warmth <= 4 and exposure.harm == 0 {
    not result.is_famine
  }

  harvest = reap(exposure)
  is_granary_wrecked = exposure.harm >= harm_to_wreck_granary
  food = harvest.sheaves + if is_granary_wrecked { 0 } else { stores }
  Outcome {
    harvest,
    stores: (food - sheaves_eaten).clamp(0, granary_size),
    is_famine: food < sheaves_eaten,
    is_granary_wrecked,
  }
}

// `reign` has the outcome of each of the Keeper's years so far. The valley forgives one famine,
// unless the granary was wrecked.
pub fn is_overthrown(reign: [Outcome]) -> Bool {
  claim if result { reign.last() is some(last) and last.is_famine }

  this_year = reign.last() else return false
  blamed = reign[min(years_of_grace, reign.size)..].count(year => year.is_famine)
  this_year.is_famine and (this_year.is_granary_wrecked or blamed >= 2)
}
