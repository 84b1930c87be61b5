// Small surveys that several files' tests share.
import ./plan { Plan }
import ./population
import ./sample { Sample }
import ./study { Study }
import ./survey { Survey }

// Ten people, who are too often old and too seldom from the hills.
pub const village_responses = """
  Region,Age,Water,Minutes
  Town,Old,yes,0
  Town,Old,yes,0
  Town,Old,yes,10
  Town,Old,yes,10
  Town,Old,yes,
  Town,Old,no,20
  Town,Young,yes,10
  Town,Young,no,30
  Hills,Old,no,40
  Hills,Young,no,60
  """

pub const village_shares = "Region,Town,50\nRegion,Hills,50\nAge,Young,60\nAge,Old,40"

pub fn sample_of(responses: Str, shares: Str, plan: Plan = Plan {}) -> Sample {
  Sample(Study(Survey.read(responses), population.read(shares)).code(plan))
}

pub fn village() -> Sample { sample_of(village_responses, village_shares) }
