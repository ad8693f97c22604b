import ./examples { archive, interviews_by_recording, pilot, shakespeare }
import ./recipes { Recipe }
import ./sample { Counts, Sample }

// The sizes come from solving the model's formula for the growth, outside this program.
test "goals go from met, through firm and rough, to too distant" {
  forecast = Forecast(Sample(archive))
  expect plan_for(forecast, 9321) == :already_met(:firm)
  expect plan_for(forecast, 9322) is :collect(_, :firm)
  expect plan_for(forecast, 9450) == :collect(870_999, :firm)
  expect plan_for(forecast, 9500) == :collect(1_130_726, :rough)
  expect plan_for(forecast, 9590) == :collect(1_938_675, :rough)
  expect plan_for(forecast, 9591) == :too_distant
}

test "by recording, the chance starts from the unshared words, and falls as the model says" {
  forecast = Forecast(Sample(interviews_by_recording))
  expect plan_for(forecast, 8612) == :already_met(:firm)
  expect plan_for(forecast, 8613) is :collect(_, :firm)
  expect plan_for(forecast, 8800) == :collect(486_000 + 250_416, :firm)
  expect plan_for(forecast, 9000) == :collect(486_000 + 735_580, :rough)
  expect plan_for(forecast, 9200) == :too_distant
}

test "if no form has ever come twice, every goal is too distant" {
  counts = Counts { words: 50, forms: 50, rare: [50, 0, 0, 0, 0, 0, 0, 0, 0, 0] }
  expect plan_for(Forecast(Sample(counts)), 1) == :too_distant
}

fn words_needed(forecast: Forecast, goal: Goal) -> Int {
  match plan_for(forecast, goal) {
    :already_met(_) => 0
    :collect(words, _) => words
    :too_distant => Int.max_value()
  }
}

test "a higher goal never takes less, and the best case never takes more" (recipe: Recipe) {
  forecast = recipe.each_forecast()
  var before = 1
  for goal in nearby_goals(forecast) {
    words = words_needed(forecast, goal)
    expect before <= words and words_needed(forecast.best_case(), goal) <= words
    before = words
  }
}

fn chance_at(forecast: Forecast, words: Int) -> F64 {
  growth = F64(words) / F64(forecast.sample.words()) - 1.0
  forecast.sample.chance_of_new() * forecast.model.chance_left(growth)
}

test "every goal takes the size that the model's formula gives, to the word" {
  forecast = Forecast(Sample(each(archive, pilot, shakespeare, interviews_by_recording)))
  today = forecast.sample.words()
  var before = 0
  for goal in 1..10_000 {
    words = words_needed(forecast, goal)
    expect before <= words
    before = words
    if words == 0 or words > 4 * today { continue }

    chance = F64(10_000 - goal) / 10_000.0
    expect chance_at(forecast, words) <= chance < chance_at(forecast, words - 1)
  }
}

// Coverage is 94.71% at twice the size.
test "the last firm goal is the one that's met by twice the size" {
  forecast = Forecast(Sample(archive))
  expect plan_for(forecast, 9471) is :collect(_, :firm)
  expect plan_for(forecast, 9472) is :collect(_, :rough)
}

test "nearby goals are round, and end with one that's too distant" {
  expect nearby_goals(Forecast(Sample(archive))) == [9350, 9400, 9450, 9500, 9550, 9600]
}
