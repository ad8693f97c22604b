// What the person has entered, and what follows from it.
import ./rules/examples
import ./rules/forecast { Forecast }
import ./rules/numbers
import ./rules/plan { Goal }
import ./rules/typed_counts
import ./rules/typed_rates { TypedRates }

pub var counts = typed_counts.written(examples.interviews)
pub var typed_goal = "95"
pub var prices = TypedRates {}

pub live reading = @counts.reading()
pub live outlook: Forecast? = if @reading is :accepted(sample) { Forecast(sample) } else { none }
pub live goal = read_goal(@typed_goal)
pub live rates = @prices.rates()

fn read_goal(typed: Str) -> Goal? { Goal.of(try numbers.read_percent(typed)) }

pub fn money(amount: Int) -> Text { @prices.money(amount) }

pub fn set_words(typed: Text) { @counts.words = typed }

pub fn set_forms(typed: Text) { @counts.forms = typed }

pub fn set_rare(index: Int, typed: Text) { @counts.rare[index] = typed }

pub fn set_goal(typed: Text) { @typed_goal = typed }

pub fn choose_goal(coverage: Int) { set_goal(numbers.percent_digits(coverage)) }

pub fn set_prices(typed: TypedRates) { @prices = typed }
