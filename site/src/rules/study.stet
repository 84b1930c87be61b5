// Joins the responses to the population's shares, and sorts each response into its categories.
import unicode
import ./merging { is_merged, is_placed }
import ./pasted { Unreadable }
import ./plan { Plan }
import ./population { Margin, Population, Share, Target, are_distinct }
import ./survey { Survey }

// A category has several members once it has been merged. One that turns up only in the responses
// has a target of zero.
pub data Category { members: List<Text>, target: Share }
pub data Trait { name: Text, categories: List<Category> }

pub fn Category.name(self) -> Text { @members.join(" + ") }

// Those who gave no answer are in no category, and take the position after the last.
pub fn Trait.no_answer(self) -> Size { @categories.size }

// The name of a position in a profile. A pasted category may itself be called "No answer".
pub fn Trait.name_at(self, code: Size) -> Text {
  if code != @no_answer() { return @categories[code].name() }
  is_taken = @categories.any(it => it.members is [name] and name.equals_no_case_ascii("No answer"))
  if is_taken { "No answer (no target)" } else { "No answer" }
}

// A response's category in each trait, by position, or else the trait's `no_answer`.
pub type Profile = List<Size>

// The traits in the order that they're raked, and a profile for each response.
pub data Coding { traits: List<Trait>, profiles: List<Profile> }

// A trait as it was pasted, and the position of each response's answer among its targets. The
// first `listed` of those have a row in the shares, and the rest turn up only in the responses.
pub data Column { name: Text, targets: List<Target>, listed: Size, codes: List<Size> }
  where listed <= targets.size

pub fn Column.has_row(self, answer: Text) -> Bool {
  @targets[..@listed].any(target => target.category == answer)
}

pub type Study {
  pub readonly survey: Survey,
  pub readonly population: Population,
  pub readonly columns: List<Column>,
}
  claim every column in @columns { is_coded(@survey, column) }

// Each response is coded as the one target that's spelled like its answer, ignoring case.
pub spec fn is_coded(survey: Survey, column: Column) -> Bool {
  are_distinct(column.targets.map(target => target.category))
    and column.codes.size == survey.rows.size
    and survey.find_column(column.name) is some(at)
    and every response, code in column.codes {
      code < column.targets.size
        and unicode.name_key(column.targets[code].category)
          == unicode.name_key(answer_in(survey.rows[response][at]))
    }
}

pub const blank = "(blank)"

pub fn answer_in(cell: Str) -> Str {
  if cell.is_empty() { blank } else { cell }
}

// The column has all of the margin's targets, and adds only answers that someone gave.
pub spec fn keeps_targets(column: Column, margin: Margin) -> Bool {
  column.name == margin.name
    and column.listed == margin.targets.size <= column.targets.size
    and column.targets[..margin.targets.size] == margin.targets
    and every c in margin.targets.size..column.targets.size {
      column.targets[c].share == 0 and column.codes.has(c)
    }
}

pub fn Study.new(take survey: Survey, take population: Population) -> Study fails Unreadable {
  claim succeeds
    == every margin in population.margins { survey.find_column(margin.name) is not none }
  claim if succeeds {
    result.survey == survey
      and identical(result.population, population)
      and result.columns.size == population.margins.size
      and every t, margin in population.margins { keeps_targets(result.columns[t], margin) }
  }

  columns = population.margins.map(margin => code_column(survey, margin))
  Study { survey, population, columns }
}

fn code_column(survey: Survey, margin: Margin) -> Column fails Unreadable {
  claim succeeds == (survey.find_column(margin.name) is not none)
  claim if succeeds { is_coded(survey, result) and keeps_targets(result, margin) }

  at = survey.find_column(margin.name)
    else fail Unreadable { message: "The responses have no column called “{margin.name}”." }

  var targets = copy margin.targets, positions = Map<Text, Size>()
  for c, target in margin.targets {
    invariant is_index(positions, margin.targets[..c])

    positions[unicode.name_key(target.category)] = c
  }

  var codes = List<Size>()
  for row in survey.rows {
    invariant is_index(positions, targets)

    answer = answer_in(row[at])
    code = positions.get_or_insert(unicode.name_key(answer), targets.size)
    if code == targets.size { targets.push(Target { category: answer, share: 0 }) }
    codes.push(code)
  }

  Column { name: margin.name, targets, listed: margin.targets.size, codes }
}

spec fn is_index(positions: Map<Text, Size>, targets: [Target]) -> Bool {
  every c, target in targets { positions.get(unicode.name_key(target.category)) == c }
    and every key, c in positions {
      c < targets.size and unicode.name_key(targets[c].category) == key
    }
}

// The traits in the order that they were pasted.
pub fn Study.trait_names(self) -> List<Text> { @columns.map(column => column.name) }

// Whether the shares have a row for this answer, ignoring case. Its share may be zero.
pub fn Study.has_row(self, trait_name: Str, answer: Str) -> Bool {
  claim result == any column in @columns {
    unicode.name_key(column.name) == unicode.name_key(trait_name) and any c in 0..column.listed {
      unicode.name_key(column.targets[c].category) == unicode.name_key(answer)
    }
  }

  (name_key, answer_key) = (unicode.name_key(trait_name), unicode.name_key(answer))
  @columns.any(column => {
    unicode.name_key(column.name) == name_key
      and column.targets[..column.listed].any(it => unicode.name_key(it.category) == answer_key)
  })
}

// Trait `t` of the coding is this column under the plan, for its targets and for every response.
pub spec fn is_trait_of(coding: Coding, t: Int, column: Column, plan: Plan) -> Bool {
  0 <= t < coding.traits.size
    and is_merged(coding.traits[t], column, plan)
    and coding.profiles.size == column.codes.size
    and every response, code in column.codes {
      code < column.targets.size
        and t < coding.profiles[response].size
        and is_placed(coding.profiles[response][t], coding.traits[t], column.targets[code].category)
    }
}

// Applies a plan's order, merges and marks.
pub fn Study.code(self, plan: Plan) -> Coding {
  // Each pasted row gives one profile, which has a category for each trait.
  claim result.profiles.size == @survey.rows.size
  claim every profile in result.profiles { profile.size == result.traits.size }

  // In any order, no trait is lost, repeated or made up, and each keeps its own responses.
  claim is_permutation(result.traits.map(scheme => scheme.name), @trait_names())
  claim every column in @columns {
    any t in 0..result.traits.size { is_trait_of(result, t, column, plan) }
  }

  claim every t in 0..result.traits.size {
    any column in @columns { is_trait_of(result, t, column, plan) }
  }

  // The traits are in the plan's order.
  claim every t in 1..result.traits.size {
    plan.turn_of(result.traits[t - 1].name) <= plan.turn_of(result.traits[t].name)
  }

  ordered = @columns.sorted_by(column => plan.turn_of(column.name))
  merged = ordered.map(column => merging.merge(column, plan))
  coding = Coding {
    traits: merged.map(it => it.scheme),
    profiles: List.filled_by(@survey.rows.size, row => merged.map(it => it.codes[row])),
  }

  prove every t, column in ordered { is_trait_of(coding, t, column, plan) }
  prove coding.traits.map(scheme => scheme.name) == ordered.map(column => column.name)
  proof permutation_map(ordered, @columns, column => column.name)
  prove every column in ordered { @columns.has(column) }
  coding
}
