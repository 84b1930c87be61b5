// Made-up surveys to try the page on. A fixed seed makes them the same on every visit.
import json { Json }
import random

// The two texts that someone pastes, and what to call them.
pub data Source { name: Text, responses: Text, shares: Text }
pub Source is Json

const regions = ["Town", "Market villages", "Farm villages", "Remote villages"]
const ages = ["18–24", "25–39", "40–59", "60+"]
const schoolings = ["None", "Primary", "Secondary"]

// The interviewers mostly stayed near town, and further out they found only the old at home.
const region_odds = [46.0, 29.0, 19.0, 6.0]

const age_odds_by_region = [
  [7.0, 27.0, 38.0, 28.0],
  [4.0, 18.0, 38.0, 40.0],
  [3.0, 12.0, 34.0, 51.0],
  [4.0, 10.0, 30.0, 56.0],
]

fn household(edit rng: random.Rng) -> Text {
  region = pick(edit rng, region_odds)
  age = pick(edit rng, age_odds_by_region[region])
  hardship = F64(region + age)
  schooling = pick(edit rng, [0.5 + hardship * 0.7, 4.0, 6.0 - hardship * 0.9])
  sex = if rng.chance(0.5 + 0.04 * F64(age)) { "Women" } else { "Men" }
  has_water = rng.chance(0.7 - 0.22 * F64(region) + 0.05 * F64(age + schooling))
  minutes = rng.between(2, 12) + rng.between(5, 12) * region + (if has_water { 0 } else { 15 })
  water = if has_water { "yes" } else { "no" }
  "{regions[region]},{ages[age]},{schoolings[schooling]},{sex},{water},{minutes}"
}

fn pick(edit rng: random.Rng, odds: [F64]) -> Int {
  rng.weighted(odds) else panic("the odds are all positive")
}

fn households(count: Int) -> Text {
  var rng = random.new(7), text = "Region,Age,Schooling,Sex,Safe water,Minutes to water\n"
  for _ in 0..count { text.add("{household(edit rng)}\n") }
  text
}

const district_shares = """
  Trait,Category,Share
  Region,Town,30
  Region,Market villages,27
  Region,Farm villages,25
  Region,Remote villages,18
  Age,18–24,14
  Age,25–39,32
  Age,40–59,33
  Age,60+,21
  Schooling,None,24
  Schooling,Primary,44
  Schooling,Secondary,32
  Sex,Women,52
  Sex,Men,48
  """

pub fn water_survey() -> Source {
  Source { name: "An example water survey", responses: households(480), shares: district_shares }
}

pub fn missed_islands() -> Source {
  Source {
    name: "Islands that nobody visited",
    responses: households(480),
    shares: district_shares.replace("Remote villages,18", "Remote villages,15\nRegion,Islands,3"),
  }
}

// Everyone who was asked in the hills farms, yet more people live there than farm.
pub fn conflicting_targets() -> Source {
  Source {
    name: "Targets that can't agree",
    responses: "Area,Work,Has a phone\n"
      + "Town,Trade,yes\n".repeat(48)
      + "Town,Trade,no\n".repeat(6)
      + "Town,Farming,yes\n".repeat(10)
      + "Town,Farming,no\n".repeat(6)
      + "Hills,Farming,yes\n".repeat(8)
      + "Hills,Farming,no\n".repeat(22),
    shares: "Trait,Category,Share\nArea,Town,45\nArea,Hills,55\nWork,Trade,60\nWork,Farming,40",
  }
}

pub fn all() -> List<Source> { [water_survey(), missed_islands(), conflicting_targets()] }

// An example keeps its name only while it's unchanged.
pub fn named(responses: Str, shares: Str) -> Source {
  all().first_where(example => example.responses == responses and example.shares == shares)
    else Source { name: "Your data", responses, shares }
}
