import ./fixtures { Style, study_of }

fn said(shares: Str, responses: Str = "A,B\nx,x") -> List<Text> {
  of_reading(study_of(responses, shares))
}

fn scaled_from(total: Str) -> List<Text> {
  ["The shares for A totalled {total}% and were scaled to 100%."]
}

fn counted(total: Str, name: Str = "A") -> List<Text> {
  ["The numbers for {name} were read as head counts that total {total}."]
}

expect said("A,x,33.3333\nA,y,33.3333\nA,z,33.3333\nB,x,1") == scaled_from("99.9999")
expect said("A,x,0.4%\nA,y,0.6%") == scaled_from("1")
expect said("A,x,0.4\nA,y,0.6\nA,z,0%") == []
expect said("A,x,600\nA,y,410") == counted("1,010")
expect said("A;x;60,000\nA;y;40,000") == []
expect said("A,x,60.125\nA,y,38.375") == scaled_from("98.5")
expect said("A,x,51\nB,x,0.99\nA,y,51").size == 2

expect said("A\tx\t60,000\nA\ty\t39,000") == [
  "The shares for A, if they're percentages and not head counts, totalled 99% and were scaled to 100%.",
]

type Miss = Int where -2000 <= it <= 2000

// The shares are whole thousandths of a point, which floats seldom add up exactly.
test "shares are said to be scaled just when they don't total 100%, and the total is exact" (
  parts: List<u8>,
  miss: Miss?,
  style: Style?,
) {
  total = 100_000 + (miss else 0)
  var thousandths = parts[..min(parts.size, 50)].map(part => Int(part) * 7)
  thousandths.push(total - thousandths.sum())
  cells = thousandths.map(n => match style {
    some(it) => "{it.write(n)}%"
    none => "{n / 100_000}.{(n % 100_000).zero_pad(5)}"
  })

  shares = List.filled_by(cells.size, c => "A\tc{c}\t{cells[c]}").join("\n")
  expect said(shares) == if total == 100_000 { [] } else { scaled_from(Style.plain.write(total)) }
}

type Percent = Int where 1 <= it <= 99
type Zeros = Int where 0 <= it <= 4

// Each percentage may have lost its decimal point, which multiplies it by a power of ten.
test "mistyped percentages are refused, or the page gives their trait and their total" (
  first: Percent,
  slips: [Zeros; 2],
  style: Style,
) {
  typed = [first * 10.pow(slips[0]), (100 - first) * 10.pow(slips[1])]
  shares = "B\tx\t100\nA\tx\t{style.write(typed[0] * 1000)}\nA\ty\t{style.write(typed[1] * 1000)}"
  margins = (population.read(shares) catch _ { return }).margins
  if margins[1].targets[0].share == first * 10_000 { return }
  told = said(shares)
  expect told == counted(typed.sum().with_commas())
    or (told.size == 1 and told[0].starts_with("The shares for A") and told[0].contains("scaled"))
}

test "each trait that's in head counts is named, with its own total" (
  traits: [(Bool, List<u32>); 2],
) {
  var shares = "", due = List<Text>()
  for t, (is_counted, others) in traits {
    name = ["A", "B"][t]
    amounts = if is_counted { [1000] + others.map(it => Int(it)) } else { [25, 75] }
    for c, amount in amounts { shares.add("{name},c{c},{amount}\n") }
    if is_counted { due.append(counted(amounts.sum().with_commas(), name: name)) }
  }

  expect said(shares) == due
}

test "a total of head counts is exact, even if it's too large for a float or an Int" {
  rows = List.filled_by(10_000, c => "A,c{c},1000000000000000")
  expect said("{rows.join("\n")}\nA,x,1") == counted("10,000,000,000,000,000,001")
}

test "a first row is a target, or begins with Trait, or is quoted" {
  first = each("Trait", "TRAIT", " trait ", "\u{feff}Trait", "Traits", "B", "")
  share = each("Share", "<1", "%")
  is_usual = first.trim().lower_ascii().ends_with("trait")
  expect said("\n{first},Isles,{share}\nA,x,100".trim())
    == if is_usual {
      []
    } else {
      ["The first row of shares was taken for headings: “{first},Isles,{share}”."]
    }
}

table Cell | text: Str    | breaks: Int {
  plain    | "x"          | 0
  quoted   | "\"x, y\""   | 0
  two      | "\"x\ny\""   | 1
  three    | "\"x\n\ny\"" | 2
  trailing | "\"x\n\""    | 1
}

// The headings are lines 1 and 2 if one of them is broken, and any row may follow a blank line.
test "every cell of several lines is counted, and the first is found" (
  rows: List<(Bool, [Cell; 2])>,
  has_broken_heading: Bool,
  is_from_windows: Bool,
) {
  var text: Text = if has_broken_heading { "A,B,\"C\nD\"\nx,x,x" } else { "A,B,C\nx,x,x" }
  var starts: List<Int> = if has_broken_heading { [1] } else { [] }
  for (follows_blank, cells) in rows {
    text.add(if follows_blank { "\n\nx" } else { "\nx" })
    for cell in cells {
      if cell.breaks > 0 { starts.push(text.lines().size) }
      text.add(",{cell.text}")
    }
  }

  told = said("A,x,100", responses: if is_from_windows { text.replace("\n", "\r\n") } else { text })
  expect told.size == min(starts.size, 1)
  if starts.first() is some(line) {
    expect told[0].contains(", {starts.size} cell") and told[0].contains("from line {line}.")
  }
}

expect said("A,x,100", responses: "A,B\rx,y\rx,\"y\rz\"\rx,\"y\rz\"")[0]
  .starts_with("In the responses, 2 cells run over several lines, the first from line 3.")
