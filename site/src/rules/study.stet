// Joins the responses to the population's shares, and sorts each response into its categories.
import unicode
import ./pasted { Unreadable }
import ./plan { Plan }
import ./population { Margin, Share }
import ./survey { Survey }

// A category has several members once it has been merged. One that turns up only in the responses
// has a target of zero.
pub data Category { members: List<Text>, target: Share }
pub data Trait { name: Text, categories: List<Category> }

pub fn Category.name(self) -> Text { @members.join(" + ") }

// A response's category in each trait, by position.
pub type Profile = List<Size>

// The traits in the order that they're raked, and a profile for each response.
pub data Coding { traits: List<Trait>, profiles: List<Profile> }

// One trait, and each response's category in it.
data Column { scheme: Trait, codes: List<Size> }

pub type Study { pub readonly survey: Survey, columns: List<Column> }

pub fn Study.new(take survey: Survey, margins: [Margin]) -> Study fails Unreadable {
  columns = margins.map(margin => code_column(survey, margin))
  Study { survey, columns }
}

fn code_column(survey: Survey, margin: Margin) -> Column fails Unreadable {
  at = survey.find_column(margin.name)
    else fail Unreadable { message: "The responses have no column called “{margin.name}”." }

  var categories = List<Category>(), positions = Map<Text, Size>()
  for target in margin.targets {
    positions[unicode.name_key(target.category)] = categories.size
    categories.push(Category { members: [target.category], target: target.share })
  }

  var codes = List<Size>()
  for row in survey.rows {
    answer: Str = if row[at].is_empty() { "(blank)" } else { row[at] }
    code = positions.get_or_insert(unicode.name_key(answer), categories.size)
    if code == categories.size { categories.push(Category { members: [answer], target: 0 }) }
    codes.push(code)
  }

  Column { scheme: Trait { name: margin.name, categories }, codes }
}

// The traits as they were pasted, before any merging or reordering.
pub fn Study.traits(self) -> List<Trait> { @columns.map(column => column.scheme) }

// Applies a plan's order and merges.
pub fn Study.code(self, plan: Plan) -> Coding {
  var columns = @columns.map(column => merged(column, plan))
  columns.sort_by(column => plan.order.find(column.scheme.name) else plan.order.size)
  Coding {
    traits: columns.map(column => column.scheme),
    profiles: List.filled_by(@survey.rows.size, row => columns.map(column => column.codes[row])),
  }
}

// A merged category takes the place of its first member, and the sum of its members' targets.
fn merged(column: Column, plan: Plan) -> Column {
  merges = plan.merges.filter(merge => merge.trait_name == column.scheme.name)
  var categories = List<Category>(), new_codes = List<Size>(), places = Map<Size, Size>()
  for category in column.scheme.categories {
    place = match merges.find_where(merge => merge.members.has(category.name())) {
      some(merge) => places.get_or_insert(merge, categories.size)
      none => categories.size
    }

    if place == categories.size { categories.push(Category { members: [], target: 0 }) }
    edit joined = categories[place]
    joined.members.extend(category.members)

    // Targets were rounded one by one, so all of them together may be a few millionths over.
    joined.target = min(joined.target + category.target, population.everyone)
    new_codes.push(place)
  }

  Column {
    scheme: Trait { name: column.scheme.name, categories },
    codes: column.codes.map(code => new_codes[code]),
  }
}
