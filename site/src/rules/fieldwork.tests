// Generated surveys and plans, and a plain model of what their exported file has to say. The model
// works from the generated values and the file alone, and calls none of the rules.
import csv
import ./plan { Marked, Plan }

pub type Level = Int where 0 <= it <= 2
pub type Place = Int where 0 <= it <= 3
pub type Pull = Int where 1 <= it <= 30
pub type Tenths = Int where 10 <= it <= 68
pub type Order = Int where 0 <= it <= 5
pub type Separator = comma | tab | semicolon

// A flaw gives one trait a fourth category, which stops raking unless it's merged.
pub type Flaw = empty(Level) | stray(Level)

// The ways to give no answer. The plan marks the last, in the traits where someone gave it.
pub table Gap | cell: Str {
  blank       | ""
  dot         | "."
  na          | "na"
  slashed     | "n/a"
  refused     | "Refused"
}

// A person's `gaps` take the place of their levels, if the fieldwork `has_gaps`.
pub data Person { levels: [Level; 3], gaps: [Gap?; 3], is_shouted: Bool, has_water: Bool }

// The place of someone who gave no answer.
pub const nowhere = 4

pub data Fieldwork {
  people: List<Person>,
  pulls: [[Pull; 4]; 3],
  flaw: Flaw?,
  merges: List<(Level, Place, Place)>,
  order: Order,
  cap: Tenths?,
  precision: Place,
  separator: Separator,
  has_gaps: Bool,
  is_in_percent: Bool,
}

// The traits share some names, and the responses have their columns in another order.
pub const traits: List<Text> = ["Region", "Age", "Work"]

const names: List<List<Text>> = [
  ["Town", "Hills, north", "Other", "Isles"],
  ["Other", "Young", "Âgé", "Child"],
  ["Town", "Other", "A + B", "None"],
]

const orders = [[0, 1, 2], [0, 2, 1], [1, 0, 2], [1, 2, 0], [2, 0, 1], [2, 1, 0]]

// Each respondent's category in each trait. The first three see that none of those is empty.
pub fn Fieldwork.places(self) -> List<List<Int>> {
  var places = List.filled_by(3, c => List.filled(3, c))
  for person in @people {
    places.push(List.filled_by(3, t => if @gap(person, t) is none {
      Int(person.levels[t])
    } else {
      nowhere
    }))
  }

  if @flaw is some(:stray(t)) {
    places.push(List.filled_by(3, it => if it == t { 3 } else { 0 }))
  }

  places
}

fn Fieldwork.gap(self, person: Person, t: Int) -> Gap? {
  if @has_gaps { person.gaps[t] } else { none }
}

pub fn Fieldwork.rows(self) -> List<List<Text>> {
  var rows: List<List<Text>> = [["Work", "Water", "Region", "Age"]]
  for r, place in @places() {
    person = @people.get(r - 3)
    var cells = List.filled_by(3, t => {
      if person is some(own) and @gap(own, t) is some(gap) {
        Text(gap.cell)
      } else {
        names[t][place[t]]
      }
    })

    if person?.is_shouted == true { cells = cells.map(cell => cell.upper_ascii()) }
    rows.push([cells[2], if person?.has_water == false { "no" } else { "yes" }, cells[0], cells[1]])
  }

  rows
}

// A category's thousands of people, or its percentage, of which the first takes what's left.
fn Fieldwork.pull(self, t: Int, c: Int) -> Int {
  if @is_in_percent and c == 0 { return 100 - [1, 2, 3].sum(other => @drawn_pull(t, other)) }
  @drawn_pull(t, c)
}

fn Fieldwork.drawn_pull(self, t: Int, c: Int) -> Int {
  if c < 3 or @flaw is some(:empty(flawed)) and flawed == t { @pulls[t][c] } else { 0 }
}

fn Fieldwork.width(self, t: Int) -> Int {
  if @flaw is some(:empty(flawed) | :stray(flawed)) and flawed == t { 4 } else { 3 }
}

fn Fieldwork.text_of(self, rows: [List<Text>]) -> Text {
  between = match @separator {
    :comma => ","
    :tab => "\t"
    :semicolon => ";"
  }

  rows
    .map(
      row => row.map(cell => if cell.has(',') { "\"{cell}\"" } else { Text(cell) }).join(between)
    )
    .join("\n")
}

pub fn Fieldwork.responses(self) -> Text { @text_of(@rows()) }

pub fn Fieldwork.shares(self) -> Text {
  unit = if @is_in_percent { 1 } else { 1000 }
  var rows = List<List<Text>>()
  for c in 0..4 {
    for t in 0..3 {
      if @pull(t, c) > 0 { rows.push([traits[t], names[t][c], "{@pull(t, c) * unit}"]) }
    }
  }

  @text_of(rows)
}

// Only the first few are made, or most plans would merge everything.
fn Fieldwork.made_merges(self) -> List<(Level, Place, Place)> {
  @merges[..min(@merges.size, 3)].filter(((t, a, b)) => a != b and max(a, b) < @width(t))
}

pub fn Fieldwork.turns(self) -> List<Int> { orders[@order] }

pub fn Fieldwork.tolerance(self) -> Int { [100, 1000, 5000, 10_000][@precision] }

pub fn Fieldwork.plan(self) -> Plan {
  var plan = Plan {
    order: @turns().map(t => traits[t]),
    cap: @cap.map(tenths => plan.Cap(tenths)),
    tolerance: @tolerance(),
  }

  for (t, a, b) in @made_merges() { plan.merge(traits[t], [names[t][a], names[t][b]]) }
  for t, column in traits {
    if @people.any(person => @gap(person, t) == :refused) {
      plan.mark(Marked { column, answer: "Refused" })
    }
  }

  plan
}

// For each of a trait's pasted categories, the first one that it's merged with.
pub fn Fieldwork.heads(self, t: Int) -> List<Int> {
  var heads = List.filled_by(@width(t), c => c)
  for (merged, a, b) in @made_merges() {
    if merged != t { continue }
    (kept, lost) = (min(heads[a], heads[b]), max(heads[a], heads[b]))
    heads = heads.map(head => if head == lost { kept } else { head })
  }

  heads
}

// A category after merging, with its target in millionths and the rows that are in it.
pub data Class { label: Text, target: Int, rows: List<Int> }

pub fn Fieldwork.classes(self, t: Int) -> List<Class> {
  (heads, places) = (@heads(t), @places())
  all = List.filled_by(4, c => @pull(t, c)).sum()
  Set.of(heads).keys().map(head => {
    members = List.filled_by(heads.size, c => c).filter(c => heads[c] == head)
    Class {
      label: "{traits[t]}: {members.map(c => names[t][c]).join(" + ")}",
      target: min(members.sum(c => (@pull(t, c) * 2_000_000 + all) / (2 * all)), 1_000_000),
      rows: List.filled_by(places.size, r => r).filter(r => members.has(places[r][t])),
    }
  })
}

// The categories that have to stop raking.
pub fn Fieldwork.obstacles(self) -> List<Text> {
  @turns()
    .flat_map(t => @classes(t))
    .filter(it => it.rows.is_empty() or it.target == 0)
    .map(it => it.label)
}

// What an exported file says. Its weights are in millionths.
pub data Exported { by_row: List<Int>, effective_size: Text, is_converged: Bool }

// Expects the file to have the pasted rows, and one effective size and one verdict throughout.
pub fn Fieldwork.read_back(self, file: Str) -> Exported {
  rows = csv.rows(file, ',')
  body = rows[1..]
  expect rows.map(row => row[..4].map(cell => Text(cell))) == @rows()
  expect rows[0][4..] == ["weight", "effective_sample_size", "converged"]
  expect body.all(row => row[5..] == body[0][5..]) and body[0][6] is "yes" | "no"
  Exported {
    by_row: body.map(
      row => ((row[4].to_float() else panic("a weight is a number")) * 1e6).round().to_int_clamped()
    ),
    effective_size: body[0][5],
    is_converged: body[0][6] == "yes",
  }
}

// How many gave no answer to each trait, if any did.
pub fn Fieldwork.unanswered(self) -> List<Text> {
  @turns().filter_map(t => {
    count = @places().count(place => place[t] == nowhere)
    if count > 0 { some("{count} gave no answer to {traits[t]}") } else { none }
  })
}

// The weight of those who answered a trait.
pub fn Fieldwork.answering(self, t: Int, by_row: [Int]) -> Int {
  @classes(t).sum(class => class.rows.sum(r => by_row[r]))
}

pub fn Fieldwork.is_on_target(self, t: Int, by_row: [Int]) -> Bool {
  all = @answering(t, by_row)
  @classes(t).all(
    it => (it.rows.sum(r => by_row[r]) * 1_000_000 - it.target * all).abs() <= @tolerance() * all
  )
}

// The first of the categories that no other misses by more, and its miss, by counting up to it.
pub fn Fieldwork.worst_miss(self, by_row: [Int]) -> Text {
  misses = @turns().flat_map(t => {
    all = @answering(t, by_row)
    @classes(t).map(it => {
      (it.label, i128((it.rows.sum(r => by_row[r]) * 1_000_000 - it.target * all).abs()), all)
    })
  })

  (label, amount, all) =
    misses.first_where(a => misses.all(b => a.1 * b.2 >= b.1 * a.2)) else panic("one is the worst")
  var hundredths = 0
  while hundredths * 100 * all < amount { hundredths += 1 }
  "{label.replace(": ", " “")}” misses by {(F64(hundredths) / 100.0).to_fixed(2)} points"
}

// The whole number of people for each six-decimal weight, by long division.
pub fn in_people(by_row: [Int], total: Int) -> List<Int> {
  all = by_row.size * 1_000_000
  by_row.map(weight => weight * total / all + if weight * total % all * 2 >= all { 1 } else { 0 })
}

pub fn kish(by_row: [Int]) -> F64 {
  F64(by_row.sum()) * F64(by_row.sum()) / by_row.sum(weight => F64(weight) * F64(weight))
}

// The percent of the weight that has water.
pub fn Fieldwork.estimate(self, by_row: [Int]) -> F64 {
  rows = @rows()
  with_water = List.filled_by(by_row.size, r => if rows[r + 1][1] == "yes" { by_row[r] } else { 0 })
  100.0 * F64(with_water.sum()) / F64(by_row.sum())
}
