// Says what was changed or dropped as the tables were read, since it may not be what was meant.
import unicode
import ./population { Margin }
import ./study { Study }
import ./survey { Spill }

pub fn of_reading(study: Study) -> List<Text> {
  margins = study.population.margins
  var sentences = about_scaling(margins) + about_counts(margins)
  if study.population.headings is some(cells) and unicode.name_key(cells[0]) != "trait" {
    sentences.push("The first row of shares was taken for headings: “{cells.join(",")}”.")
  }

  if study.survey.spill is some(spill) { sentences.push(about_spill(spill)) }
  sentences
}

pub fn about_scaling(margins: [Margin]) -> List<Text> {
  margins.filter_map(margin => {
    :scaled(percent, could_be_counts) = margin.reading else return none
    doubt = if could_be_counts { ", if they're percentages and not head counts," } else { "" }
    total = percent.without_exponent()
    some("The shares for {margin.name}{doubt} totalled {total}% and were scaled to 100%.")
  })
}

fn about_counts(margins: [Margin]) -> List<Text> {
  margins.filter_map(margin => {
    :counted(people) = margin.reading else return none
    some("The numbers for {margin.name} were read as head counts that total {with_commas(people)}.")
  })
}

fn with_commas(count: i128) -> Text {
  if count < 1000 { return "{count}" }
  "{with_commas(count / 1000)},{Int(count % 1000).zero_pad(3)}"
}

fn about_spill(spill: Spill) -> Text {
  cells = spill.cells.with_noun("cell runs", "cells run")
  from = if spill.cells == 1 { "from" } else { "the first from" }
  "In the responses, {cells} over several lines, {from} line {spill.first_line}. If that's from stray quotes, the rows between them weren't counted."
}
