// Several goals side by side, for the table and its download.
import csv
import fields
import ./budget { Rates }
import ./doubts { doubt_about }
import ./extension { extension_to, larger_takes_no_less }
import ./forecast { Forecast, Words }
import ./numbers
import ./plan { Goal, higher_goal_takes_no_less, nearby_goals, plan_for }

// A figure is none if the goal is too distant, or if it needs rates that can't be read.
pub data Option {
  goal: Goal,
  verdict: Text,
  words: Int? = none,
  forms: Int? = none,
  hours: Int? = none,
  cost: Int? = none,
}

pub Option is fields.Fields

// This spells out the labels and the sums, so that it shares neither with the code.
pub spec fn follows_its_plan(row: Option, forecast: Forecast, rates: Rates?) -> Bool {
  match plan_for(forecast, row.goal) {
    :already_met(:firm) => row.verdict == "Already met"
      and has_figures_for(row, forecast, forecast.sample.counts.words, rates)
    :already_met(:rough) => row.verdict == "Seems met, but the counts are in doubt"
      and has_figures_for(row, forecast, forecast.sample.counts.words, rates)
    :collect(size, :firm) =>
      row.verdict == "Firm estimate" and has_figures_for(row, forecast, size, rates)
    :collect(size, :rough) =>
      row.verdict == "Rough estimate" and has_figures_for(row, forecast, size, rates)
    :too_distant => row == Option { goal: row.goal, verdict: "Too distant to estimate reliably" }
  }
}

spec fn has_figures_for(row: Option, forecast: Forecast, size: Words, rates: Rates?) -> Bool {
  require size <= forecast.horizon()

  today = forecast.sample.counts
  words = size - today.words
  is_priced = match rates {
    some(known) => row.hours is some(hours)
      and (hours - 1) * known.words_per_hour < words <= hours * known.words_per_hour
      and row.cost is some(cost)
      and cost == hours * known.recording + hours * known.transcription
    none => row.hours is none and row.cost is none
  }

  row.words == words and row.forms == forecast.forms_at(size) - today.forms and is_priced
}

pub fn compare(forecast: Forecast, chosen: Goal?, rates: Rates?) -> List<Option> {
  // The chosen goal and each nearby one has a single row, in order, and there are no others.
  claim if chosen is some(goal) {
    any row in result { row.goal == goal }
  }

  claim every goal in nearby_goals(forecast) {
    any row in result { row.goal == goal }
  }

  claim every row in result { chosen == row.goal or nearby_goals(forecast).has(row.goal) }
  claim every i in 1..result.size { result[i - 1].goal < result[i].goal }

  claim every row in result { follows_its_plan(row, forecast, rates) }
  claim never panics except ["deep recursion"]

  // A row can be read apart from the page and its warning, so doubted counts never sound sure.
  claim if doubt_about(forecast) is not none {
    every row in result {
      row.verdict == "Seems met, but the counts are in doubt"
        or row.verdict == "Rough estimate"
        or row.verdict == "Too distant to estimate reliably"
    }
  }

  var goals = nearby_goals(forecast)
  if chosen is some(goal) and not goals.has(goal) { goals.push(goal) }
  goals.sorted().map(goal => option_for(forecast, goal, rates))
}

fn option_for(forecast: Forecast, goal: Goal, rates: Rates?) -> Option {
  claim result.goal == goal and follows_its_plan(result, forecast, rates)

  // A distant goal never gets a figure that could end up in a budget.
  claim if plan_for(forecast, goal) is :too_distant {
    result == Option { goal, verdict: "Too distant to estimate reliably" }
  }

  found = plan_for(forecast, goal)
  size = match found {
    :already_met(_) => forecast.sample.words()
    :collect(words, _) => words
    :too_distant => return Option { goal, verdict: plan.verdict(found) }
  }

  added = extension_to(forecast, size, rates)
  Option {
    goal,
    verdict: plan.verdict(found),
    words: added.words,
    forms: added.forms,
    hours: added.budget?.hours,
    cost: added.budget?.total,
  }
}

// Nobody could save money by asking for more coverage.
pub proof fn higher_goal_costs_no_less(
  forecast: Forecast,
  lower: Goal,
  higher: Goal,
  rates: Rates?,
) {
  require lower <= higher

  spec less = option_for(forecast, lower, rates)
  spec more = option_for(forecast, higher, rates)
  claim is_in_order(less.words, more.words) and is_in_order(less.forms, more.forms)
  claim is_in_order(less.hours, more.hours) and is_in_order(less.cost, more.cost)

  higher_goal_takes_no_less(forecast, lower, higher)
  if plan_for(forecast, higher) is :collect(larger, _) {
    smaller = if plan_for(forecast, lower) is :collect(size, _) {
      size
    } else {
      forecast.sample.words()
    }

    larger_takes_no_less(forecast, smaller, larger, rates)
  }
}

// If the higher goal has a figure, so does the lower, and it's no larger.
spec fn is_in_order(lower: Int?, higher: Int?) -> Bool {
  more = higher else return true
  lower is some(less) and 0 <= less <= more
}

pub fn to_csv(options: [Option], currency: Str) -> Text {
  var sheet = csv.Writer.for_people(',')
  cost = if currency.is_blank() { "Cost" } else { "Cost ({currency.trim()})" }
  sheet.write_row(["Coverage goal (%)", "Reliability", "More words", "New forms", "Hours", cost])
  for option in options {
    sheet.write_cell(numbers.percent_digits(option.goal))
    sheet.write_cell(option.verdict)
    for figure in [option.words, option.forms, option.hours, option.cost] {
      sheet.write_cell(figure.map(number => "{number}") else "")
    }

    sheet.end_row()
  }

  // Excel needs this mark to read the file as UTF-8.
  "\u{feff}{sheet.take_text()}"
}
