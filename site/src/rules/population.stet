// The population's known shares, pasted as rows of trait, category and share.
import unicode
import ./pasted { Row, Unreadable }

// Shares are whole millionths, so that a share can be compared with its target exactly.
pub const everyone = 1_000_000

pub type Share = Int where 0 <= it <= everyone

pub data Target { category: Text, share: Share }
pub data Margin { name: Text, targets: List<Target> }

data Entry { category: Text, amount: F64 }
data Listing { name: Text, entries: List<Entry> = [] }

// Returns a margin for each trait, in the order that they first appear. Headings are optional.
pub fn read(text: Str) -> List<Margin> fails Unreadable {
  var rows = pasted.read_rows(text)
  if rows.first() is some(first) and is_headings(first) { _ = rows.remove(0) }
  if rows.is_empty() {
    fail Unreadable { message: "Paste a row for each category, such as “Region, Town, 35”." }
  }

  var listings = Map<Text, Listing>(), seen = Set<(Text, Text)>()
  for row in rows {
    (name, entry) = read_entry(row)
    edit listing = listings.get_or_insert(unicode.name_key(name), Listing { name })
    if not seen.add((unicode.name_key(name), unicode.name_key(entry.category))) {
      fail Unreadable { message: "Line {row.line} lists {listing.name}: {entry.category} again." }
    }

    listing.entries.push(entry)
  }

  listings.values().map(listing => to_margin(listing))
}

fn is_headings(row: Row) -> Bool {
  row.cells.size == 3
    and not row.cells[2].is_empty()
    and not row.cells[2][0].is_digit()
    and pasted.read_number(row.cells[2]) is none
}

fn read_entry(row: Row) -> (Text, Entry) fails Unreadable {
  if row.cells.size != 3 or row.cells.any(cell => cell.is_empty()) {
    fail Unreadable { message: "Line {row.line} needs a trait, a category and a share." }
  }

  amount = pasted.read_number(row.cells[2])
    else fail Unreadable { message: "Line {row.line} has “{row.cells[2]}” in place of a number." }
  if amount < 0.0 {
    fail Unreadable { message: "Line {row.line} has a share below zero." }
  }

  (row.cells[0], Entry { category: row.cells[1], amount })
}

// Published shares are rounded, so they may miss their total a little. A larger miss is a typo or a
// forgotten category, and scaling it away would hide that.
fn to_margin(listing: Listing) -> Margin fails Unreadable {
  total = listing.entries.sum(entry => entry.amount)
  is_shares = total.is_near(100.0, 2.0001) or total.is_near(1.0, 0.020001)
  is_counts = total >= 1000.0 and listing.entries.all(entry => entry.amount == entry.amount.round())
  if not is_shares and not is_counts {
    sum = total.round_to(4).without_exponent()
    fail Unreadable {
      message: "The shares for {listing.name} add up to {sum}, and not to 100 or 1.",
    }
  }

  targets = listing.entries.map(entry => Target {
    category: entry.category,
    share: share_of(entry.amount, total),
  })

  Margin { name: listing.name, targets }
}

// A tiny share is kept above zero, since zero says that nobody is in the category.
fn share_of(amount: F64, total: F64) -> Share {
  if amount == 0.0 { return 0 }
  (amount / total * F64(everyone)).round().to_int_clamped(1, everyone)
}
