// Several goals side by side, for the table and its download.
import csv
import fields
import ./budget { Rates }
import ./extension { extension_to }
import ./forecast { Forecast }
import ./numbers
import ./plan { Goal, nearby_goals, plan_for }

// A figure is none if the goal is too distant, or if it needs rates that can't be read.
pub data Option {
  goal: Goal,
  verdict: Text,
  words: Int? = none,
  forms: Int? = none,
  hours: Int? = none,
  cost: Int? = none,
}

pub Option is fields.Fields

pub fn compare(forecast: Forecast, chosen: Goal?, rates: Rates?) -> List<Option> {
  var goals = nearby_goals(forecast)
  if chosen is some(goal) and not goals.has(goal) { goals.push(goal) }
  goals.sorted().map(goal => option_for(forecast, goal, rates))
}

fn option_for(forecast: Forecast, goal: Goal, rates: Rates?) -> Option {
  // A distant goal never gets a figure that could end up in a budget.
  claim if plan_for(forecast, goal) is :too_distant {
    result == Option { goal, verdict: "Too distant to estimate reliably" }
  }

  found = plan_for(forecast, goal)
  size = match found {
    :already_met => forecast.sample.words()
    :collect(words, _) => words
    :too_distant => return Option { goal, verdict: plan.verdict(found) }
  }

  added = extension_to(forecast, size, rates)
  Option {
    goal,
    verdict: plan.verdict(found),
    words: added.words,
    forms: added.forms,
    hours: added.budget?.hours,
    cost: added.budget?.total,
  }
}

pub fn to_csv(options: [Option], currency: Str) -> Text {
  var sheet = csv.Writer.for_people(',')
  cost = if currency.is_blank() { "Cost" } else { "Cost ({currency.trim()})" }
  sheet.write_row(["Coverage goal (%)", "Reliability", "More words", "New forms", "Hours", cost])
  for option in options {
    sheet.write_cell(numbers.percent_digits(option.goal))
    sheet.write_cell(option.verdict)
    for figure in [option.words, option.forms, option.hours, option.cost] {
      sheet.write_cell(figure.map(number => "{number}") else "")
    }

    sheet.end_row()
  }

  // Excel needs this mark to read the file as UTF-8.
  "\u{feff}{sheet.take_text()}"
}
