// The population's known shares, pasted as rows of trait, category and share.
import unicode
import ./numbers
import ./pasted { Row, Unreadable }

// Shares are whole millionths, so that a share can be compared with its target exactly.
pub const everyone = 1_000_000

pub type Share = Int where 0 <= it <= everyone

pub data Target { category: Text, share: Share }

// How a trait's numbers were read. They were `scaled` if they were percentages or proportions that
// totalled `percent`, and not 100. Enough head counts could add up past an Int.
pub type Reading = as_given | scaled(percent: F64, could_be_counts: Bool) | counted(people: i128)

pub type Margin {
  pub readonly name: Text,
  pub readonly targets: List<Target>,
  pub readonly reading: Reading,
}
  // No answer can match two targets.
  claim are_distinct(@targets.map(target => target.category))

// A margin for each trait, in the order that they first appear, and the cells of a first row that
// was taken for headings.
pub data Population { margins: List<Margin>, headings: List<Text>? }

pub spec fn are_distinct(names: [Text]) -> Bool {
  every a in 0..names.size {
    every b in 0..a { unicode.name_key(names[a]) != unicode.name_key(names[b]) }
  }
}

// The two amounts differ only for a number such as 37,125 or 37.125.
data Entry { category: Text, written: Text, as_share: F64, as_count: F64 }

// One trait's rows, before their numbers are turned into shares.
data PastedTrait { name: Text, entries: List<Entry> = [] }

pub fn read(text: Str) -> Population fails Unreadable {
  // No row is lost, unless it's the first and is taken for headings.
  claim if succeeds and pasted.read_rows(text) returns lines {
    every at, row in lines {
      (at == 0 and has_headings(lines)) or is_listed(row, result.margins)
    }
  }

  lines = pasted.read_rows(text)
  if not has_headings(lines) {
    return Population { margins: to_margins(lines), headings: none }
  }

  Population { margins: to_margins(lines[1..]), headings: lines[0].cells }
}

spec fn is_listed(row: Row, margins: [Margin]) -> Bool {
  row.cells.size == 3 and any margin in margins {
    unicode.name_key(margin.name) == unicode.name_key(row.cells[0])
      and any target in margin.targets { target.category == row.cells[1] }
  }
}

fn to_margins(rows: [Row]) -> List<Margin> fails Unreadable {
  claim if succeeds {
    every row in rows { is_listed(row, result) }
  }

  if rows.is_empty() {
    fail Unreadable { message: "Paste a row for each category, such as “Region, Town, 35”." }
  }

  var by_trait = Map<Text, PastedTrait>(), seen = Set<(Text, Text)>()
  for at, row in rows {
    invariant every done in rows[..at] { is_entered(done, by_trait) }
    invariant every key, given in by_trait {
      unicode.name_key(given.name) == key
        and are_distinct(given.entries.map(entry => entry.category))
        and every entry in given.entries { seen.has((key, unicode.name_key(entry.category))) }
    }

    (name, entry) = read_entry(row)
    edit given = by_trait.get_or_insert(unicode.name_key(name), PastedTrait { name })
    if not seen.add((unicode.name_key(name), unicode.name_key(entry.category))) {
      fail Unreadable { message: "Line {row.line} lists {given.name}: {entry.category} again." }
    }

    given.entries.push(entry)
  }

  by_trait.values().map(given => to_margin(given))
}

spec fn is_entered(row: Row, by_trait: Map<Text, PastedTrait>) -> Bool {
  row.cells.size == 3
    and by_trait.get(unicode.name_key(row.cells[0])) is some(given)
    and any entry in given.entries { entry.category == row.cells[1] }
}

// A first row that names one of the traits below it is a target, even if its share is mistyped.
fn has_headings(rows: [Row]) -> Bool {
  first = rows.first() else return false
  [name, _, share] = first.cells else return false
  not share.is_empty()
    and not share[0].is_digit()
    and numbers.read(share) is none
    and not rows[1..].any(row => unicode.name_key(row.cells[0]) == unicode.name_key(name))
}

fn read_entry(row: Row) -> (Text, Entry) fails Unreadable {
  if row.cells.size != 3 or row.cells.any(cell => cell.is_empty()) {
    fail Unreadable { message: "Line {row.line} needs a trait, a category and a share." }
  }

  written = row.cells[2]
  amount = numbers.read(written)
    else fail Unreadable { message: "Line {row.line} has “{written}” in place of a number." }
  if amount < 0.0 {
    fail Unreadable { message: "Line {row.line} has a share below zero." }
  }

  other = numbers.read(written, sign: :comma) else panic("it was read as a number")
  (as_share, as_count) = (min(amount, other), max(amount, other))
  (row.cells[0], Entry { category: row.cells[1], written, as_share, as_count })
}

fn to_margin(given: PastedTrait) -> Margin fails Unreadable {
  proved require are_distinct(given.entries.map(entry => entry.category))
  claim if succeeds {
    result.name == given.name
      and result.targets.map(it => it.category) == given.entries.map(it => it.category)
  }

  measure = measure_of(given)
  total = given.total(measure)
  targets = given.entries.map(entry => Target {
    category: entry.category,
    share: share_of(entry.amount(measure), total),
  })

  Margin { name: given.name, targets, reading: reading_of(given, measure) }
}

fn reading_of(given: PastedTrait, measure: Measure) -> Reading {
  if measure == :head_counts {
    return :counted(
      given.entries.sum(it => i128(it.as_count.to_int() else panic("a count fits an Int")))
    )
  }

  total = given.total(measure)
  are_percentages =
    total > 2.0 or given.entries.any(it => it.as_share > 0.0 and it.written.has('%'))

  // Rounding takes out what's only an error in adding floats.
  percent = (if are_percentages { total } else { total * 100.0 }).round_to(9)
  if percent == 100.0 { return :as_given }
  :scaled(percent, measure == :either)
}

// Numbers such as 60,000 and 39,000 could be `either`, and give the same targets both ways.
type Measure = shares | head_counts | either

fn Entry.amount(self, measure: Measure) -> F64 {
  if measure == :head_counts { @as_count } else { @as_share }
}

fn PastedTrait.total(self, measure: Measure) -> F64 { @entries.sum(entry => entry.amount(measure)) }

// Published shares are rounded, so they may miss their total a little. A larger miss is a typo or a
// forgotten category, and scaling it away would hide that.
fn measure_of(given: PastedTrait) -> Measure fails Unreadable {
  (shares, people) = (given.total(:shares), given.total(:head_counts))
  are_shares = shares.is_near(100.0, 2.0001) or shares.is_near(1.0, 0.020001)
  are_counts = people >= 1000.0
    and given.entries.all(it => it.as_count == it.as_count.round() and not it.written.has('%'))
  if are_shares
      and are_counts
      and not given.entries.all(it => (it.as_share / shares).is_near(it.as_count / people, 1e-9)) {
    fail Unreadable {
      message: "The numbers for {given.name} could be percentages or head counts. Give percentages a % sign, or write head counts in digits alone.",
    }
  }

  // 60.125 and 27.375 are likelier to be percentages that don't add up than to be head counts.
  has_dots = given.entries.any(it => it.written.has('.') and it.as_share != it.as_count)
  if are_counts and not has_dots {
    return if are_shares { :either } else { :head_counts }
  }

  if are_shares { return :shares }
  sum = shares.round_to(4).without_exponent()
  hint = if are_counts { " If they're head counts, write them without dots." } else { "" }
  fail Unreadable {
    message: "The shares for {given.name} add up to {sum}, and not to 100 or 1.{hint}",
  }
}

// A tiny share is kept above zero, since zero says that nobody is in the category.
fn share_of(amount: F64, total: F64) -> Share {
  if amount == 0.0 { return 0 }
  (amount / total * F64(everyone)).round().to_int_clamped(1, everyone)
}
