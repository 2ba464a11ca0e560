// The kinds of weather, and the traits that decide which of them a hen lays.

// Every bird carries two strains, one from each parent.
pub type Strain = drizzle | sun | gale | thunder | fog | snow

// What one egg does to the fields, on a scale where barley needs about two of water and of warmth.
pub type Strength = Int where 0 <= it <= 4

// A breed is the hens who lay one kind of weather, so this is the list of breeds too.
pub table Weather | noun: Str       | water: Strength | warmth: Strength | harm: Strength {
  drizzle         | "drizzle"       | 2               | 0                | 0
  sunshine        | "sunshine"      | 0               | 2                | 0
  gale            | "gale"          | 0               | 0                | 1
  thunder         | "thunder"       | 0               | 0                | 1
  fog             | "fog"           | 1               | 0                | 0
  snow            | "snow"          | 1               | 0                | 0
  rainbow         | "rainbow"       | 1               | 2                | 0
  sideways_rain   | "sideways rain" | 2               | 0                | 0
  cloudburst      | "cloudburst"    | 4               | 0                | 1
  dew             | "dew"           | 2               | 0                | 0
  hot_wind        | "hot wind"      | 0               | 2                | 1
  swelter         | "swelter"       | 0               | 3                | 0
  mirage          | "mirage"        | 0               | 2                | 0
  hail            | "hail"          | 0               | 0                | 2
  galloping_fog   | "galloping fog" | 1               | 0                | 0
  muttering_fog   | "muttering fog" | 1               | 0                | 0
}

// Rough weather is kept on a high shelf of its own.
pub fn Weather.is_rough(self) -> Bool { self is :gale | :thunder | :hail }

// How an egg misbehaves, if it does.
pub type Habit =
  | steady
  | tardy      // Its weather comes after the harvest.
  | violent    // Its weather does harm, however mild its kind.
  | brittle    // It may go off by itself on the shelf.
  | wandering  // Its weather leaves the valley.
  | intrusive  // Its weather comes indoors, and misses the fields.

pub data Traits { from_dam: Strain, from_sire: Strain, habit: Habit }

pub fn Traits.carries(self, strain: Strain) -> Bool { @from_dam == strain or @from_sire == strain }

// Speckles are the only outward sign of hidden snow.
pub fn Traits.is_speckled(self) -> Bool { @carries(:snow) }

pub fn Traits.could_come_from(self, dam: Traits, sire: Traits) -> Bool {
  dam.carries(@from_dam)
    and sire.carries(@from_sire)
    and (@habit == dam.habit or @habit == sire.habit)
}

// The weather that a hen with these traits lays.
pub fn Traits.weather(self) -> Weather {
  // Snow hides behind any other strain, which is how it skips generations.
  claim (result == :snow) == (@from_dam == :snow and @from_sire == :snow)

  cross(@from_dam, @from_sire)
}

pub fn cross(a: Strain, b: Strain) -> Weather {
  match (a, b) {
    (:snow, :snow) => :snow
    (:drizzle | :snow, :drizzle | :snow) => :drizzle
    (:sun | :snow, :sun | :snow) => :sunshine
    (:gale | :snow, :gale | :snow) => :gale
    (:thunder | :snow, :thunder | :snow) => :thunder
    (:fog | :snow, :fog | :snow) => :fog
    (:drizzle, :sun) | (:sun, :drizzle) => :rainbow
    (:drizzle, :gale) | (:gale, :drizzle) => :sideways_rain
    (:drizzle, :thunder) | (:thunder, :drizzle) => :cloudburst
    (:drizzle, :fog) | (:fog, :drizzle) => :dew
    (:sun, :gale) | (:gale, :sun) => :hot_wind
    (:sun, :thunder) | (:thunder, :sun) => :swelter
    (:sun, :fog) | (:fog, :sun) => :mirage
    (:gale, :thunder) | (:thunder, :gale) => :hail
    (:gale, :fog) | (:fog, :gale) => :galloping_fog
    (:thunder, :fog) | (:fog, :thunder) => :muttering_fog
  }
}

// It makes no difference which parent gave which strain.
claim every a: Strain {
  every b: Strain { cross(a, b) == cross(b, a) }
}

expect cross(:drizzle, :gale) == :sideways_rain
expect cross(:snow, :thunder) == :thunder

test "every kind of weather can be bred" {
  weather = each(Weather.all)
  expect Strain.all.any(a => Strain.all.any(b => cross(a, b) == weather))
}
