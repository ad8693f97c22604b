// What the person has entered, and what follows from it.
import ./rules/examples
import ./rules/forecast { Forecast }
import ./rules/typed_counts { TypedCounts }

pub var counts = typed_counts.written(examples.interviews)

pub live reading = @counts.reading()
pub live outlook: Forecast? = if @reading is :accepted(sample) { Forecast(sample) } else { none }

pub fn set_words(typed: Text) { @counts.words = typed }

pub fn set_forms(typed: Text) { @counts.forms = typed }

pub fn set_rare(index: Int, typed: Text) { @counts.rare[index] = typed }
