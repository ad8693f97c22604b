// Several goals side by side, for the table and its download.
import csv
import fields
import ./budget { Rates }
import ./doubts { advice, assumption, doubt_about }
import ./examples { are_left_from_an_example }
import ./extension { extension_to, larger_takes_no_less }
import ./forecast { Forecast, Words }
import ./numbers
import ./plan { Goal, higher_goal_takes_no_less, nearby_goals, plan_for }
import ./sample { Way }
import ./typed_counts { how_often }
import ./typed_rates { TypedRates, read_pace, read_price }

// A figure is none if the goal is too distant, or if it needs rates that can't be read.
pub data Option {
  goal: Goal,
  verdict: Text,
  words: Int? = none,
  forms: Int? = none,
  hours: Int? = none,
  cost: Int? = none,
}

pub Option is fields.Fields

// This spells out the labels and the sums, so that it shares neither with the code.
pub spec fn follows_its_plan(row: Option, forecast: Forecast, rates: Rates?) -> Bool {
  match plan_for(forecast, row.goal) {
    :already_met(:firm) => row.verdict == "Already met"
      and has_figures_for(row, forecast, forecast.sample.counts.words, rates)
    :already_met(:rough) => row.verdict == "Seems met, but the counts are in doubt"
      and has_figures_for(row, forecast, forecast.sample.counts.words, rates)
    :collect(size, :firm) =>
      row.verdict == "Firm estimate" and has_figures_for(row, forecast, size, rates)
    :collect(size, :rough) =>
      row.verdict == "Rough estimate" and has_figures_for(row, forecast, size, rates)
    // A distant goal never gets a figure that could end up in a budget.
    :too_distant => row == Option { goal: row.goal, verdict: "Too distant to estimate reliably" }
  }
}

spec fn has_figures_for(row: Option, forecast: Forecast, size: Words, rates: Rates?) -> Bool {
  require size <= forecast.horizon()

  today = forecast.sample.counts
  words = size - today.words
  is_priced = match rates {
    some(known) => row.hours is some(hours)
      and (hours - 1) * known.words_per_hour < words <= hours * known.words_per_hour
      and row.cost is some(cost)
      and cost == hours * known.recording + hours * known.transcription
    none => row.hours is none and row.cost is none
  }

  row.words == words and row.forms == forecast.forms_at(size) - today.forms and is_priced
}

pub fn compare(forecast: Forecast, chosen: Goal?, rates: Rates?) -> List<Option> {
  // The chosen goal and each nearby one has a single row, in order, and there are no others.
  claim if chosen is some(goal) {
    any row in result { row.goal == goal }
  }

  claim every goal in nearby_goals(forecast) {
    any row in result { row.goal == goal }
  }

  claim every row in result { chosen == row.goal or nearby_goals(forecast).has(row.goal) }
  claim every i in 1..result.size { result[i - 1].goal < result[i].goal }

  claim every row in result { follows_its_plan(row, forecast, rates) }
  claim never panics except ["deep recursion"]

  // A row can be read apart from the page and its doubt, so doubted counts never sound sure.
  // Nor do an example's with other totals.
  claim if doubt_about(forecast) is not none or are_left_from_an_example(forecast.sample.counts) {
    every row in result {
      row.verdict == "Seems met, but the counts are in doubt"
        or row.verdict == "Rough estimate"
        or row.verdict == "Too distant to estimate reliably"
    }
  }

  var goals = nearby_goals(forecast)
  if chosen is some(goal) and not goals.has(goal) { goals.push(goal) }
  goals.sorted().map(goal => option_for(forecast, goal, rates))
}

fn option_for(forecast: Forecast, goal: Goal, rates: Rates?) -> Option {
  claim result.goal == goal and follows_its_plan(result, forecast, rates)

  found = plan_for(forecast, goal)
  size = match found {
    :already_met(_) => forecast.sample.words()
    :collect(words, _) => words
    :too_distant => return Option { goal, verdict: plan.verdict(found) }
  }

  added = extension_to(forecast, size, rates)
  Option {
    goal,
    verdict: plan.verdict(found),
    words: added.words,
    forms: added.forms,
    hours: added.budget?.hours,
    cost: added.budget?.total,
  }
}

// Nobody could save money by asking for more coverage.
pub proof fn higher_goal_costs_no_less(
  forecast: Forecast,
  lower: Goal,
  higher: Goal,
  rates: Rates?,
) {
  require lower <= higher

  spec less = option_for(forecast, lower, rates)
  spec more = option_for(forecast, higher, rates)
  claim is_in_order(less.words, more.words) and is_in_order(less.forms, more.forms)
  claim is_in_order(less.hours, more.hours) and is_in_order(less.cost, more.cost)

  higher_goal_takes_no_less(forecast, lower, higher)
  if plan_for(forecast, higher) is :collect(larger, _) {
    smaller = if plan_for(forecast, lower) is :collect(size, _) {
      size
    } else {
      forecast.sample.words()
    }

    larger_takes_no_less(forecast, smaller, larger, rates)
  }
}

// If the higher goal has a figure, so does the lower, and it's no larger.
spec fn is_in_order(lower: Int?, higher: Int?) -> Bool {
  more = higher else return true
  lower is some(less) and 0 <= less <= more
}

// The rows are worked out here, so that they can't come from other entries than those below them.
pub fn to_csv(forecast: Forecast, chosen: Goal?, typed_rates: TypedRates) -> Text {
  var sheet = csv.Writer.for_people(',')
  cost = with_currency("Cost", typed_rates)
  sheet.write_row(["Coverage goal (%)", "Reliability", "More words", "New forms", "Hours", cost])
  for option in compare(forecast, chosen, typed_rates.rates()) {
    sheet.write_cell(numbers.percent_digits(option.goal))
    sheet.write_cell(option.verdict)
    for figure in [option.words, option.forms, option.hours, option.cost] {
      sheet.write_cell(cell(figure))
    }

    sheet.end_row()
  }

  goals = sheet.take_text()
  for (label, value) in basis(forecast, typed_rates) { sheet.write_row([label, value]) }

  // Excel needs this mark to read the file as UTF-8. The writer won't write an empty row.
  "\u{feff}{goals}\r\n{sheet.take_text()}"
}

// What the estimates rest on, as labels and values, since a download is read away from the page.
fn basis(forecast: Forecast, typed_rates: TypedRates) -> List<(Text, Text)> {
  spec today = forecast.sample.counts
  spec first = if doubt_about(forecast) is none { 2 } else { 3 }
  spec first_rare = first + if today.recordings is none { 2 } else { 4 }
  claim result.size == first_rare + 13
  claim result[0].1 == if today.recordings is none { "By word" } else { "By recording" }
  claim result[1].1 == assumption(today.way())
  claim if doubt_about(forecast) is some(doubt) { result[2].1 == advice(today.way(), doubt) }
  claim result[first].1 == "{today.words}" and result[first + 1].1 == "{today.forms}"
  claim if today.recordings is some(given) {
    result[first + 2].1 == "{given.count}" and result[first + 3].1 == "{given.unshared_words}"
  }

  claim every i in 0..10 { result[first_rare + i].1 == "{today.rare[i]}" }
  claim if typed_rates.rates() is some(rates) {
    result[first_rare + 10].1 == "{rates.words_per_hour}"
      and result[first_rare + 11].1 == "{rates.recording}"
      and result[first_rare + 12].1 == "{rates.transcription}"
  }

  way = forecast.sample.way()
  var rows: List<(Text, Text)> = [("Way of counting", way.label), ("Warning", assumption(way))]
  if doubt_about(forecast) is some(doubt) { rows.push(("Doubt", advice(way, doubt))) }

  counts = forecast.sample.counts
  rows.push(("Words in all", "{counts.words}"))
  rows.push(("Distinct forms", "{counts.forms}"))
  if counts.recordings is some(recordings) {
    rows.push(("Recordings", "{recordings.count}"))
    rows.push(("Unshared words", "{recordings.unshared_words}"))
  }

  for i, count in counts.rare { rows.push((rare_label(way, i + 1), "{count}")) }

  (recording, transcription) =
    (read_price(typed_rates.recording), read_price(typed_rates.transcription))
  rows.push(("Words spoken in an hour", cell(read_pace(typed_rates.words_per_hour))))
  rows.push((with_currency("Cost to record an hour", typed_rates), cell(recording)))
  rows.push((with_currency("Cost to transcribe an hour", typed_rates), cell(transcription)))
  rows
}

fn rare_label(way: Way, times: Int) -> Text {
  match way {
    :by_word => "Forms seen {how_often(times).lower_ascii()}"
    :by_recording => "Forms found in {times.with_noun("recording")}"
  }
}

fn cell(figure: Int?) -> Text { figure.map(number => "{number}") else "" }

fn with_currency(label: Str, typed_rates: TypedRates) -> Text {
  if typed_rates.currency.is_blank() { label } else { "{label} ({typed_rates.currency.trim()})" }
}
