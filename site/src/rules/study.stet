// Joins the responses to the population's shares, and sorts each response into its categories.
import unicode
import ./pasted { Unreadable }
import ./plan { Plan }
import ./population { Margin, Share, Target, are_distinct }
import ./survey { Survey }

// A category has several members once it has been merged. One that turns up only in the responses
// has a target of zero.
pub data Category { members: List<Text>, target: Share }
pub data Trait { name: Text, categories: List<Category> }

pub fn Category.name(self) -> Text { @members.join(" + ") }

// A response's category in each trait, by position.
pub type Profile = List<Size>

// The traits in the order that they're raked, and a profile for each response.
pub data Coding { traits: List<Trait>, profiles: List<Profile> }

// A trait as it was pasted, and the position of each response's answer among its targets.
pub data Column { name: Text, targets: List<Target>, codes: List<Size> }

pub type Study { pub readonly survey: Survey, pub readonly columns: List<Column> }
  claim every column in @columns { is_coded(@survey, column) }

// Each response is coded as the one target that's spelled like its answer, ignoring case.
pub spec fn is_coded(survey: Survey, column: Column) -> Bool {
  are_distinct(column.targets.map(target => target.category))
    and column.codes.size == survey.rows.size
    and survey.find_column(column.name) is some(at)
    and every response, code in column.codes {
      code < column.targets.size
        and unicode.name_key(column.targets[code].category)
          == unicode.name_key(answer_in(survey.rows[response][at]))
    }
}

pub fn answer_in(cell: Str) -> Str {
  if cell.is_empty() { "(blank)" } else { cell }
}

// The column has all of the margin's targets, and adds only answers that someone gave.
pub spec fn keeps_targets(column: Column, margin: Margin) -> Bool {
  column.name == margin.name
    and margin.targets.size <= column.targets.size
    and column.targets[..margin.targets.size] == margin.targets
    and every c in margin.targets.size..column.targets.size {
      column.targets[c].share == 0 and column.codes.has(c)
    }
}

pub fn Study.new(take survey: Survey, margins: [Margin]) -> Study fails Unreadable {
  claim succeeds == every margin in margins { survey.find_column(margin.name) is not none }
  claim if succeeds {
    result.survey == survey
      and result.columns.size == margins.size
      and every t, margin in margins { keeps_targets(result.columns[t], margin) }
  }

  columns = margins.map(margin => code_column(survey, margin))
  Study { survey, columns }
}

fn code_column(survey: Survey, margin: Margin) -> Column fails Unreadable {
  claim succeeds == (survey.find_column(margin.name) is not none)
  claim if succeeds { is_coded(survey, result) and keeps_targets(result, margin) }

  at = survey.find_column(margin.name)
    else fail Unreadable { message: "The responses have no column called “{margin.name}”." }

  var targets = copy margin.targets, positions = Map<Text, Size>()
  for c, target in margin.targets {
    invariant is_index(positions, margin.targets[..c])

    positions[unicode.name_key(target.category)] = c
  }

  var codes = List<Size>()
  for row in survey.rows {
    invariant is_index(positions, targets)

    answer = answer_in(row[at])
    code = positions.get_or_insert(unicode.name_key(answer), targets.size)
    if code == targets.size { targets.push(Target { category: answer, share: 0 }) }
    codes.push(code)
  }

  Column { name: margin.name, targets, codes }
}

spec fn is_index(positions: Map<Text, Size>, targets: [Target]) -> Bool {
  every c, target in targets { positions.get(unicode.name_key(target.category)) == c }
    and every key, c in positions {
      c < targets.size and unicode.name_key(targets[c].category) == key
    }
}

// The traits in the order that they were pasted.
pub fn Study.trait_names(self) -> List<Text> { @columns.map(column => column.name) }

// Applies a plan's order and merges.
pub fn Study.code(self, plan: Plan) -> Coding {
  var columns = @columns.map(column => merged(column, plan))
  columns.sort_by(column => plan.order.find(column.scheme.name) else plan.order.size)
  Coding {
    traits: columns.map(column => column.scheme),
    profiles: List.filled_by(@survey.rows.size, row => columns.map(column => column.codes[row])),
  }
}

// One trait under a plan, and each response's category in it.
data Merged { scheme: Trait, codes: List<Size> }

// A merged category takes the place of its first member, and the sum of its members' targets.
fn merged(column: Column, plan: Plan) -> Merged {
  merges = plan.merges.filter(merge => merge.trait_name == column.name)
  var categories = List<Category>(), new_codes = List<Size>(), places = Map<Size, Size>()
  for target in column.targets {
    place = match merges.find_where(merge => merge.members.has(target.category)) {
      some(merge) => places.get_or_insert(merge, categories.size)
      none => categories.size
    }

    if place == categories.size { categories.push(Category { members: [], target: 0 }) }
    edit joined = categories[place]
    joined.members.push(target.category)

    // Targets were rounded one by one, so all of them together may be a few millionths over.
    joined.target = min(joined.target + target.share, population.everyone)
    new_codes.push(place)
  }

  Merged {
    scheme: Trait { name: column.name, categories },
    codes: column.codes.map(code => new_codes[code]),
  }
}
