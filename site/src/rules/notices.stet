// Says what was changed or dropped as the tables were read, since it may not be what was meant.
import unicode
import ./pasted { Unreadable }
import ./population { Counted, Scaled }
import ./study { Study }
import ./survey { Spill }

// `shares` is the text that the study's targets were read from.
pub fn of_reading(study: Study, shares: Str) -> List<Text> fails Unreadable {
  var sentences = study.scaled.map(scaled => about_scaling(scaled))
  sentences.append(study.counted.map(counted => about_counts(counted)))
  if population.headings(shares) is some(cells) and unicode.name_key(cells[0]) != "trait" {
    sentences.push("The first row of shares was taken for headings: “{cells.join(",")}”.")
  }

  if study.survey.spill is some(spill) { sentences.push(about_spill(spill)) }
  sentences
}

pub fn about_scaling(scaled: Scaled) -> Text {
  doubt = if scaled.could_be_counts { ", if they're percentages and not head counts," } else { "" }
  total = scaled.percent.without_exponent()
  "The shares for {scaled.trait_name}{doubt} totalled {total}% and were scaled to 100%."
}

fn about_counts(counted: Counted) -> Text {
  total = with_commas(counted.people)
  "The numbers for {counted.trait_name} were read as head counts that total {total}."
}

fn with_commas(count: i128) -> Text {
  if count < 1000 { return "{count}" }
  "{with_commas(count / 1000)},{Int(count % 1000).zero_pad(3)}"
}

fn about_spill(spill: Spill) -> Text {
  cells = spill.cells.with_noun("cell runs", "cells run")
  from = if spill.cells == 1 { "from" } else { "the first from" }
  "In the responses, {cells} over several lines, {from} line {spill.first_line}. If that's from stray quotes, the rows between them weren't counted."
}
