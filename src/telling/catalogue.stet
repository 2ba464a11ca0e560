// What the seedsman has to say of each breed.
import /src/weather { Habit, Weather }

pub data Entry { titles: List<Text>, boasts: List<Text>, directions: List<Text> }

// The first hens' breeds were never new, and have no entry.
pub fn entry(weather: Weather) -> Entry? {
  match weather {
    :drizzle | :sunshine | :gale | :thunder | :fog | :snow => none
    :rainbow => Entry {
      titles: ["Covenant Bantam", "Bishop's Ribbon", "Painted Lady"],
      boasts: ["Seven colours, all fast.", "Waters and ripens in one operation."],
      directions: ["Allow room for both ends.", "Crack with the red uppermost."],
    }
    :sideways_rain => Entry {
      titles: ["Sidelong Dorking", "Early Horizontal", "Umbrella's Despair"],
      boasts: ["Reaches the undersides of things.", "Unrivalled for walls."],
      directions: ["Crack in the field next to the one you mean.", "Stand behind the egg."],
    }
    :cloudburst => Entry {
      titles: ["Sudden Duchess", "Mammoth Drencher", "Noah's Favourite"],
      boasts: ["A month's rain while you wait.", "For the farmer with little time."],
      directions: ["Count the sheep before and after.", "Crack from an upper window."],
    }
    :dew => Entry {
      titles: ["Dawn Tiptoe", "Maiden's Discretion", "Little Marvel"],
      boasts: ["All the good of rain, with none of the falling.", "Each drop placed by hand."],
      directions: ["Leave out overnight, and do not watch.", "Crack in stockinged feet."],
    }
    :hot_wind => Entry {
      titles: ["Laundress's Friend", "Red Bellows", "Scarlet Runner"],
      boasts: ["Dries a shirt in passing.", "Brings the south to your door."],
      directions: ["Peg down children.", "Keep away from butter."],
    }
    :swelter => Entry {
      titles: ["Dog-Day Orpington", "Buff Oppressor", "Sultry Dowager"],
      boasts: ["Ripens barley by intimidation.", "A rich, close heat that will cut with a knife."],
      directions: ["Crack, and lie down.", "Settle all quarrels beforehand."],
    }
    :mirage => Entry {
      titles: ["Distant Prospect", "Golden Alleged", "Traveller's Joy"],
      boasts: ["Real warmth, with ornamental lake.", "Doubles the apparent size of any farm."],
      directions: ["Do not stock with trout.", "Best enjoyed from elsewhere."],
    }
    :hail => Entry {
      titles: ["Glazier's Delight", "Pelting Game", "Giant White Globe"],
      boasts: ["Firm, round and even; ideal for exhibition.", "A heavy cropper in any soil."],
      directions: ["Wear the bucket.", "Thin to one stone per head."],
    }
    :galloping_fog => Entry {
      titles: ["Grey Courier", "Flying Blanket", "Express Obscure"],
      boasts: ["Be lost in a quarter of the time.", "The fog for people of business."],
      directions: ["Open the gate first.", "Do not attempt to ride."],
    }
    :muttering_fog => Entry {
      titles: ["Low Grumbler", "Parish Councillor", "Perpetual Aunt"],
      boasts: ["Company for those who live alone.", "All the tone of thunder, at knee height."],
      directions: ["Do not answer.", "Crack out of earshot of the young."],
    }
  }
}

// A notice promises that its breed is free of one bad habit.
pub table Promise | word: Str        | broken_by: Habit {
  punctual        | "Punctual"       | :tardy
  gentle          | "Gentle"         | :violent
  keeping         | "Keeps well"     | :brittle
  loyal           | "Never strays"   | :wandering
  outdoor         | "Stays outdoors" | :intrusive
}

pub table flourishes(promise: Promise) -> List<Text> {
  :punctual => ["Clocks may be set by it.", "Often early.", "Ask any curate."]
  :gentle   => ["Suitable for invalids.", "A child may hold it.", "Will not wake a cat."]
  :keeping  => ["Lay some down for a godchild.", "Shell like a church door.", "Improves with age."]
  :loyal    => ["Needs no fencing.", "Devoted to its owner.", "Comes when called."]
  :outdoor  => ["Knows its place.", "Shy of carpets.", "Cannot manage stairs."]
}
