// Small surveys that several files' tests share.
import ./plan { Plan }
import ./population
import ./sample { Sample }
import ./study { Study }
import ./survey { Survey }

// Ten people, who are too often old and too seldom from the hills.
pub const village_responses = """
  Region,Age,Water,Minutes
  Town,Old,yes,0
  Town,Old,yes,0
  Town,Old,yes,10
  Town,Old,yes,10
  Town,Old,yes,
  Town,Old,no,20
  Town,Young,yes,10
  Town,Young,no,30
  Hills,Old,no,40
  Hills,Young,no,60
  """

pub const village_shares = "Region,Town,50\nRegion,Hills,50\nAge,Young,60\nAge,Old,40"

// Five people, two of whom weren't asked about water.
pub const household_responses = """
  Region,Safe water,Has national ID,Household ID
  Town,yes,yes,1
  Town,N/A,no,2
  Hills,no,yes,3
  Hills,yes,no,4
  Hills,n/a,yes,5
  """

// Four numbered households. A 99 is a code in Minutes, and a real answer in Litres.
pub const fetching_responses = """
  Household,Region,Minutes,Litres
  1,Town,10,99
  2,Town,99,30
  3,Town,20,21
  4,Hills,60,10
  """

// Six people, two of whom gave no region.
pub const unplaced_responses =
  "Region,Safe water\nTown,yes\nTown,yes\nTown,no\nHills,no\n,yes\nn/a,no"

// Twelve people, three of whom gave no age. Two left it blank, and the other has `code`.
pub fn ageless_responses(code: Str) -> Text {
  "Region,Age"
    + "\nTown,Young".repeat(3)
    + "\nTown,Old".repeat(3)
    + "\nTown,\nTown,{code}\nHills,Young\nHills,Old\nHills,Old\nHills,"
}

pub const even_shares = "Region,Town,50\nRegion,Hills,50"

pub fn town_and_hills(town: Int, hills: Int) -> Text {
  "Region" + "\nTown".repeat(town) + "\nHills".repeat(hills)
}

pub fn study_of(responses: Str, shares: Str) -> Study {
  Study(Survey.read(responses), population.read(shares))
}

pub fn sample_of(responses: Str, shares: Str, plan: Plan = Plan {}) -> Sample {
  Sample(study_of(responses, shares).code(plan))
}

pub fn village() -> Sample { sample_of(village_responses, village_shares) }

// How spreadsheets around the world write a number, and how many digits their higher groups have.
pub table Style | grouping: Str | decimal: Str | higher: Int {
  plain         | ""            | "."          | 3
  plain_comma   | ""            | ","          | 3
  english       | ","           | "."          | 3
  german        | "."           | ","          | 3
  french        | "\u{202f}"    | ","          | 3
  nordic        | "\u{a0}"      | ","          | 3
  spaced        | " "           | "."          | 3
  indian        | ","           | "."          | 2
}

// Leaves off any zeros at the end of the decimals, as a spreadsheet does.
pub fn Style.write(self, thousandths: Int) -> Text {
  var digits = "{thousandths.abs() / 1000}", groups = List<Text>()
  while not digits.is_empty() {
    start = max(digits.size - if groups.is_empty() { 3 } else { @higher }, 0)
    groups.insert(0, digits[start..])
    digits.truncate(start)
  }

  var decimals = (thousandths.abs() % 1000).zero_pad(3)
  while decimals.ends_with("0") { decimals.truncate(decimals.size - 1) }
  sign = if thousandths < 0 { "-" } else { "" }
  "{sign}{groups.join(@grouping)}{if decimals.is_empty() { "" } else { @decimal }}{decimals}"
}

// Two traits that may nearly coincide. The counts are the responses in North Hill, North Coast,
// South Hill and South Coast, and Hill's share is in tenths of a percent.
pub fn twins(counts: [Int], hill: Int) -> Sample {
  pairs = ["North,Hill", "North,Coast", "South,Hill", "South,Coast"]
  sample_of(
    "Region,Language" + List.filled_by(4, at => "\n{pairs[at]}".repeat(counts[at])).join(""),
    "Region,North,50\nRegion,South,50\nLanguage,Hill,{hill}\nLanguage,Coast,{1000 - hill}",
  )
}
