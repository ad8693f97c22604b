// Notices labels that aren't skipped, such as "Speaker 1:", by how many lines begin alike.
import ./repeats { FormId }

// In a shorter text, lines may begin alike by chance.
const fewest_lines = 20

// `lines_begun` has a count for each form, at its id, which is put back to 0 after each text. In a
// browser, a Map would be too slow for a text that has a line for each word.
pub type LabelFinder { lines_begun: List<i32> }

pub fn LabelFinder.new() -> LabelFinder { LabelFinder { lines_begun: [] } }

// Takes the first form of each line that has one, and returns the forms to warn of.
pub fn LabelFinder.find(edit self, line_starts: [FormId]) -> List<FormId> {
  if line_starts.size < fewest_lines { return [] }

  var forms = List<FormId>()
  for form in line_starts {
    if form >= @lines_begun.size { @lines_begun.grow_by(form + 1 - @lines_begun.size, 0) }
    if @lines_begun[form] == 0 { forms.push(form) }
    @lines_begun[form] += 1
  }

  labels = leaders(forms, @lines_begun, line_starts.size)
  for form in forms { @lines_begun[form] = 0 }
  labels
}

// The one or two forms that begin most lines, if they begin at least half.
fn leaders(forms: [FormId], lines_begun: [i32], lines: Int) -> List<FormId> {
  first = forms.max_by(form => lines_begun[form]) else return []
  others = forms.filter(form => form != first)
  second = others.max_by(form => lines_begun[form]) else return [first]
  (most, next) = (Int(lines_begun[first]), Int(lines_begun[second]))

  // A form that begins just one line is hardly a label, so it's only named if it makes up the half.
  if 2 * most >= lines and next == 1 { return [first] }
  if 2 * (most + next) >= lines { [first, second] } else { [] }
}
