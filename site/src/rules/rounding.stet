// Turns the final weights into whole numbers of people, for a population of a given total.
import unicode
import ./numbers
import ./raking { Run }
import ./weights { Weight }

const largest_total = 10_000_000_000

pub type Total = Int where 1 <= it <= largest_total

// A weight once it has been rounded.
pub type People = Int where 1 <= it <= weights.heaviest

// A total under `least` would round a weight to 0.
pub type Refusal = not_whole | too_large | too_few(responses: Int) | loses_weight(least: Int)

// Returns none if nothing is typed.
pub fn read_total(typed: Str, run: Run) -> Total? fails Refusal {
  spec is_blank = unicode.trim(typed).is_empty()
  claim succeeds == (is_blank or numbers.read_count(typed) is some(number) and suits(run, number))
  claim if succeeds { suits(run, result) and (result is none) == is_blank }
  claim if succeeds and result is some(total) { numbers.read_count(typed) == total }

  if unicode.trim(typed).is_empty() { return none }
  number = numbers.read_count(typed) else fail Refusal.not_whole
  accept(number, run)
}

fn accept(number: Int, run: Run) -> Total fails Refusal {
  claim succeeds == suits(run, number)
  claim if succeeds { result == number }

  // The total that a refusal asks for is the least that leaves every response a weight.
  claim if fails Refusal(:loses_weight(least)) {
    keeps_everyone(run, least) and not keeps_everyone(run, least - 1)
  }

  responses = run.sample.size()
  if number > largest_total { fail Refusal.too_large }
  if number < responses { fail Refusal.too_few(responses) }
  lightest = run.final_weights().min() else panic("a sample has a group")
  least = (responses * weights.one).ceil_div(2 * lightest)
  if number < least { fail Refusal.loses_weight(least) }
  Total(number)
}

// Having no total suits any run.
pub spec fn suits(run: Run, total: Int?) -> Bool {
  people = total else return true
  run.sample.size() <= people <= 10_000_000_000 and keeps_everyone(run, people)
}

// Every response stands for at least half a person, which rounds to a positive weight.
fn keeps_everyone(run: Run, total: Int) -> Bool {
  run.final_weights().all(weight => 2 * i128(weight) * total >= i128(run.sample.size()) * 1_000_000)
}

pub fn Refusal.reason(self) -> Text {
  match self {
    :not_whole => "The total has to be a whole number, in digits. Commas or spaces may group its thousands, as in 12,000."
    :too_large => "The total can be at most {largest_total.with_commas()}."
    :too_few(responses) => "That's fewer than the {responses.with_noun("response", "responses")}, and each is of at least one person."
    :loses_weight(least) if least > largest_total => "That would round the lightest weight to 0, and so drop a response. So would any total up to {largest_total.with_commas()}. Try merging the category that counts least, or loosening any cap."
    :loses_weight(least) => "That would round the lightest weight to 0, and so drop a response. These weights need a total of at least {least.with_commas()}. Or try merging the category that counts least, or loosening any cap."
  }
}

// The last weight of each group.
pub fn all_in_people(run: Run, total: Total) -> List<People> {
  proved require suits(run, total)
  claim result.size == run.sample.groups.size
  claim every g, whole in result {
    whole >= 1 and is_nearest(whole, run.final_weights()[g], total, run.sample.size())
  }

  run.final_weights().map(weight => in_people(weight, total, run.sample.size()))
}

// The exact figure is from half a person below `whole` up to, but short of, half a person above it.
pub spec fn is_nearest(whole: Int, millionths: Int, total: Int, responses: Int) -> Bool {
  (2 * whole - 1) * responses * 1_000_000
    <= 2 * millionths * total
    < (2 * whole + 1) * responses * 1_000_000
}

// A weight times a total can pass 64 bits, and floats would put some halves on the wrong side.
fn in_people(weight: Weight, total: Total, responses: Int) -> People {
  require responses >= 1
  claim is_nearest(result, weight, total, responses)

  all = i128(responses) * weights.one
  People(Int((2 * i128(weight) * total + all) / (2 * all)))
}
