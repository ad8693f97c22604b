// Works backward from a coverage goal to the size of collection that meets it.
import ./doubts { doubt_about }
import ./examples { are_left_from_an_example }
import ./forecast { Coverage, Forecast, Words, coverage_never_falls, full_coverage }

// No amount of text can be shown to cover everything, so 100% isn't a goal.
pub type Goal = Coverage where 0 < it < full_coverage

// Up to twice today's size, sound counts leave little for the model to decide.
pub fn firm_limit(forecast: Forecast) -> Words {
  spec today = forecast.sample.counts.words
  claim result == if doubt_about(forecast) is none { 2 * today } else { today }

  if doubt_about(forecast) is none { 2 * forecast.sample.words() } else { forecast.sample.words() }
}

// A size as a multiple of today's, in hundredths.
pub fn size_multiple(forecast: Forecast, size: Words) -> Int {
  spec today = forecast.sample.counts.words
  claim (result - 1) * today < 100 * size <= result * today

  // It never seems to be on the other side of a limit from the size itself.
  claim every limit in [1, 2, 4] { (result <= 100 * limit) == (size <= limit * today) }

  (100 * size).ceil_div(forecast.sample.words())
}

pub type Reliability = firm | rough

pub type Plan =
  | already_met(Reliability)
  | collect(words: Words, reliability: Reliability)
  | too_distant

pub table verdict(plan: Plan) -> Str {
  :already_met(:firm)  => "Already met"
  :already_met(:rough) => "Seems met, but the counts are in doubt"
  :collect(_, :firm)   => "Firm estimate"
  :collect(_, :rough)  => "Rough estimate"
  :too_distant         => "Too distant to estimate reliably"
}

pub fn plan_for(forecast: Forecast, goal: Goal) -> Plan {
  spec today = forecast.sample.counts
  claim (result is :already_met(_))
    == (10_000 * (today.words - forecast.sample.uncovered_words()) >= goal * today.words)
  claim if result is :already_met(reliability) {
    (reliability is :firm) == (doubt_about(forecast) is none)
  }

  claim (result is :too_distant) == (forecast.coverage_at(4 * today.words) < goal)

  // A plan stays near the evidence, meets its goal, and wouldn't with one word less.
  claim if result is :collect(words, reliability) {
    today.words < words <= 4 * today.words
      and forecast.coverage_at(words - 1) < goal <= forecast.coverage_at(words)
      and (reliability is :firm) == (words <= 2 * today.words and doubt_about(forecast) is none)
  }

  // Nobody is told to stop, or to trust a budget, on the strength of someone else's counts.
  claim if are_left_from_an_example(today) {
    result is not (:already_met(:firm) | :collect(_, :firm))
  }

  claim never panics except ["deep recursion"]

  if forecast.coverage_today() >= goal {
    return :already_met(if doubt_about(forecast) is none { :firm } else { :rough })
  }

  if forecast.coverage_at(forecast.horizon()) < goal { return :too_distant }

  var too_few: Words = forecast.sample.words()
  var enough = forecast.horizon()
  while enough - too_few > 1 {
    middle = (too_few + enough) / 2
    if forecast.coverage_at(middle) >= goal { enough = middle } else { too_few = middle }
  }

  :collect(enough, if enough <= firm_limit(forecast) { :firm } else { :rough })
}

// Nobody pays for more words than the goal takes, or gives up on one that's within reach.
pub proof fn plan_is_smallest(forecast: Forecast, goal: Goal, size: Words) {
  require forecast.sample.words() <= size <= 4 * forecast.sample.words()
  claim (forecast.coverage_at(size) >= goal) == match plan_for(forecast, goal) {
    :already_met(_) => true
    :collect(words, _) => size >= words
    :too_distant => false
  }

  coverage_never_falls(forecast, size, forecast.horizon())
  if plan_for(forecast, goal) is :collect(words, _) {
    if size < words {
      coverage_never_falls(forecast, size, words - 1)
    } else {
      coverage_never_falls(forecast, words, size)
    }
  }
}

// Raising a goal never makes it take fewer words, or makes its estimate more reliable.
pub proof fn higher_goal_takes_no_less(forecast: Forecast, lower: Goal, higher: Goal) {
  require lower <= higher
  claim match (plan_for(forecast, lower), plan_for(forecast, higher)) {
    (:already_met(_), _) | (_, :too_distant) => true
    (:collect(fewer, nearer), :collect(more, farther)) =>
      fewer <= more and (nearer is :firm or farther is :rough)
    else => false
  }

  if plan_for(forecast, higher) is :collect(words, _) { plan_is_smallest(forecast, lower, words) }
}

// Round goals to compare, from just above today's coverage to the first that's too distant.
pub fn nearby_goals(forecast: Forecast) -> List<Goal> {
  claim every goal in result { goal > forecast.coverage_today() }
  claim every later in 0..result.size {
    every earlier in 0..later { result[earlier] < result[later] }
  }

  (today, farthest) = (forecast.coverage_today(), forecast.coverage_at(forecast.horizon()))
  step = [1, 2, 5, 10, 20, 50, 100, 200, 500, 1000].first_where(
    size => size * 7 >= farthest - today
  ) else 2000

  var goals = List<Goal>()
  for multiple in today / step + 1..=farthest / step + 1 {
    if Goal.of(multiple * step) is some(goal) { goals.push(goal) }
  }

  goals
}
