import ./fixtures { even_shares, sample_of }
import ./outcome { Outcome }
import ./plan { Marked }

const responses = "Region,Goats\nTown,2\nTown,99\nHills,5"

fn tried_with(answers: [Text]) -> Trial {
  chosen = Plan { marks: answers.map(answer => Marked { column: "Goats", answer }) }
  Trial.of(chosen, Run(sample_of(responses, even_shares, chosen), none, 1000))
}

fn goats(marked: List<Text>, answer: Text?) -> F64? {
  wanted = Outcome { column: 1, label: "Goats", answer }
  survey = Survey.read(responses)
  tried_with(marked).estimate(Answers.read(wanted, survey, []), survey)?.0
}

// The town's weights are 0.75 and the hills' 1.5.
test "a trial's estimate goes by its own marks, if they leave one" {
  expect goats([], none) == 27.75 and goats(["99"], none) == 4.0
  expect goats([], "99") == 25.0 and goats(["5"], "99") == 50.0
  expect goats(["2", "5", "99"], none) is none and goats(["99"], "99") is none
}

expect tried_with(["5", "99"]).description == "Marked Goats: 5 · Marked Goats: 99"
