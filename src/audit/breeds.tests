// What the chronicle says of each new breed: its birth, its notice, and what became of the promise.
import /src/register { BirdId, Storm }
import /src/weather { Habit, Weather }
import ./reader { Annals, Entry, says, says_any }

test "each new breed is told as the record has it" (seed: Int) { audit(Annals.new(seed)) }

test "each disproof is told as the record has it, even if it's cut for length" (seed: Int) {
  audit(Annals.uncut(seed))
}

test "promises are often disproved, but not always" {
  entries = List.filled_by(30, seed => Annals.uncut(seed).entries()).join([])
  notices = entries.count(entry => entry.kind() == :birth)
  expect notices / 3 < entries.count(entry => entry.kind() == :disproof) < notices
}

test "a promise isn't said to have held if it was broken in a falling hoard" {
  audit(Annals.new(each(10, 60, 77, 97)))
}

test "a notice's wording suits its weather and its promise" {
  annals = Annals.saying(3, "Lays dew.")
  expect says(annals.text, "Lays hail.") and says(annals.text, "HABIT: Gentle.")
  audit(annals)
}

// What a reader takes each promise to rule out, and the words that report such a thing.
table Pledge | word: Str        | fault: Habit | deeds: List<Text> {
  punctual   | "Punctual"       | :tardy       | ["November", "the carols", "Christmas"]
  gentle     | "Gentle"         | :violent     | ["the door", "a bullock", "six men"]
  keeping    | "Keeps well"     | :brittle     | ["untouched", "broke out", "coughed"]
  loyal      | "Never strays"   | :wandering   | ["over the hill", "coast road", "a pedlar"]
  outdoor    | "Stays outdoors" | :intrusive   | ["bedroom", "evensong", "the dairy"]
}

table signs_in_flourish(pledge: Pledge) -> List<Text> {
  :punctual => ["Clocks", "early", "curate"]
  :gentle   => ["invalids", "may hold it", "wake a cat"]
  :keeping  => ["godchild", "Shell", "with age"]
  :loyal    => ["fencing", "its owner", "when called"]
  :outdoor  => ["its place", "carpets", "stairs"]
}

// A brittle egg has kept well enough if it lasted until something else cracked it.
fn Pledge.is_broken_by(self, storm: Storm) -> Bool {
  storm.habit == @fault and (self != :keeping or storm.occasion == :by_itself)
}

// The words by which a reader knows that each part of a notice is about its weather.
table signs_in_title(weather: Weather) -> List<Text> {
  :rainbow       => ["COVENANT", "RIBBON", "PAINTED"]
  :sideways_rain => ["SIDELONG", "HORIZONTAL", "UMBRELLA"]
  :cloudburst    => ["SUDDEN", "DRENCHER", "NOAH"]
  :dew           => ["DAWN", "DISCRETION", "MARVEL"]
  :hot_wind      => ["LAUNDRESS", "BELLOWS", "SCARLET"]
  :swelter       => ["DOG-DAY", "OPPRESSOR", "SULTRY"]
  :mirage        => ["DISTANT", "ALLEGED", "TRAVELLER"]
  :hail          => ["GLAZIER", "PELTING", "GLOBE"]
  :galloping_fog => ["COURIER", "FLYING", "EXPRESS"]
  :muttering_fog => ["GRUMBLER", "COUNCILLOR", "AUNT"]
  else           => []
}

table signs_in_boast(weather: Weather) -> List<Text> {
  :rainbow       => ["colours", "Waters and ripens"]
  :sideways_rain => ["undersides", "walls"]
  :cloudburst    => ["month's rain", "little time"]
  :dew           => ["the falling", "Each drop"]
  :hot_wind      => ["Dries", "the south"]
  :swelter       => ["intimidation", "close heat"]
  :mirage        => ["lake", "apparent size"]
  :hail          => ["round", "heavy cropper"]
  :galloping_fog => ["Be lost", "business"]
  :muttering_fog => ["Company", "tone of thunder"]
  else           => []
}

table signs_in_directions(weather: Weather) -> List<Text> {
  :rainbow       => ["both ends", "red uppermost"]
  :sideways_rain => ["field next to", "behind"]
  :cloudburst    => ["sheep", "upper window"]
  :dew           => ["overnight", "stockinged"]
  :hot_wind      => ["Peg down", "butter"]
  :swelter       => ["lie down", "quarrels"]
  :mirage        => ["trout", "elsewhere"]
  :hail          => ["bucket", "one stone"]
  :galloping_fog => ["the gate", "to ride"]
  :muttering_fog => ["answer", "earshot"]
  else           => []
}

const first_weathers: List<Weather> = [:drizzle, :sunshine, :gale, :thunder, :fog, :snow]

fn audit(annals: Annals) {
  entries = annals.entries()
  var notices = 0, disproofs = 0
  for weather in Weather.all.filter(weather => not first_weathers.has(weather)) {
    first_hen = annals.history.book.birds.find_where(bird => bird.lays(weather)) else continue
    [birth] = entries.filter(entry => says(entry.notice, "Lays {weather.noun}."))
      else panic("a new breed has exactly one notice")
    audit_birth(annals, BirdId(first_hen), birth)
    audit_notice(weather, birth.notice)

    reports = entries.filter(entry => {
      entry.kind() == :disproof and says(entry.text, "the {weather.noun} of the")
    })

    audit_promise(annals, weather, birth, reports)
    notices += 1
    disproofs += reports.size
  }

  // There are none but those.
  expect entries.count(entry => entry.notice != "") == notices
  expect entries.count(entry => entry.kind() == :disproof) == disproofs
}

fn audit_birth(annals: Annals, id: BirdId, birth: Entry) {
  book = annals.history.book
  hen = book.birds[id]
  egg = book.eggs[hen.egg else panic("no founder is of a new breed")]
  name = annals.bird(id)
  expect birth.year == hen.born
  expect says_any(birth.text, [
    "hatched {name},",
    "person of {name}.",
    "got {name},",
    "{name} came forth",
    "for {name},",
  ])

  expect says(birth.text, "the {hen.traits.from_dam.name} of {annals.bird(egg.dam)}")
  expect says(birth.text, "the {hen.traits.from_sire.name} of {annals.bird(egg.sire)}")
  if says(birth.text, "spared") { expect says(birth.text, "an egg of {egg.weather.noun},") }
}

fn audit_notice(weather: Weather, notice: Str) {
  (title, some(body)) = notice.cut_text(" Lays {weather.noun}. ") else panic("no weather")
  (boast, some(rest)) = body.cut_text(" HABIT: ") else panic("no habit")
  (habit, some(directions)) = rest.cut_text(" TO USE: ") else panic("no directions")
  expect Weather.all.filter(one => says_any(title, signs_in_title(one))) == [weather]
  expect Weather.all.filter(one => says_any(boast, signs_in_boast(one))) == [weather]
  expect Weather.all.filter(one => says_any(directions, signs_in_directions(one))) == [weather]

  (promise, some(flourish)) = habit.cut_text(". ") else panic("no flourish")
  suited = Pledge.all.filter(one => says_any(flourish, signs_in_flourish(one)))
  expect suited.map(one => one.word) == [promise]
}

fn pledge_in(notice: Str) -> Pledge {
  [pledge] = Pledge.all.filter(one => says(notice, "HABIT: {one.word}."))
    else panic("a notice makes exactly one promise")
  pledge
}

// A breach in a falling hoard goes unseen.
pub fn first_seen_breach(annals: Annals, weather: Weather, notice: Str) -> Storm? {
  pledge = pledge_in(notice)
  annals.history.book.storms.first_where(storm => {
    storm.weather == weather and pledge.is_broken_by(storm) and storm.occasion != :shelf_fell
  })
}

fn audit_promise(annals: Annals, weather: Weather, birth: Entry, reports: [Entry]) {
  pledge = pledge_in(birth.notice)
  storms = annals.history.book.storms.filter(storm => storm.weather == weather)
  breaches = storms.filter(storm => pledge.is_broken_by(storm))
  if birth.verdict != "" {
    expect says_any(birth.verdict, ["has held", "searched the rolls", "as stated"])
    expect not storms.is_empty() and breaches.is_empty()
  }

  seen = first_seen_breach(annals, weather, birth.notice)
  if not annals.may_be_abridged() { expect reports.is_empty() == (seen is none) }
  expect reports.size <= 1
  for report in reports {
    title = birth.notice.cut_text(" Lays ").0
    expect report.year == seen?.year and report.year > birth.year
    expect report.text.upper_ascii().contains("{weather.noun.upper_ascii()} OF {title}")
    expect says(report.text, "\"{pledge.word},\" says the notice.")
    expect says_any(report.text, pledge.deeds)
  }
}
