// The forms to warn of, where form 0 begins the first so many lines, form 1 the next, and so on.
fn labels_of(runs: [Int], other_lines: Int) -> List<FormId> {
  var line_starts = List.filled_by(other_lines, i => FormId(100 + i)), finder = LabelFinder()
  for form, lines in runs { line_starts.grow_by(lines, FormId(form)) }
  finder.find(line_starts)
}

test labels_of {
  [], 0        => []
  [19], 0      => []
  [20], 0      => [0]
  [19], 1      => [0]
  [10], 10     => [0]
  [9], 11      => [0, 100]
  [8], 12      => []
  [18, 2], 0   => [0, 1]
  [10, 10], 0  => [0, 1]
  [5, 5], 10   => [0, 1]
  [5, 5], 11   => []
  [5, 4], 11   => []
  [6, 7, 8], 0 => [2, 1]
  [5, 5, 5], 6 => []
}

// With six forms, two of them begin half the lines about as often as not.
type Form = FormId where it < 6
type LineStarts = [Form; 48]
type Lines = Int where 0 <= it <= 48

test "there's a warning just when some two forms begin half, whatever texts came before" (
  texts: List<(LineStarts, Lines)>,
) {
  var finder = LabelFinder()
  for (drawn, lines) in texts {
    starts = drawn[..lines].map(form => FormId(form))
    var has_pair = false
    for one in 0..6 {
      for other in 0..6 {
        if 2 * starts.count(form => form == one or form == other) >= lines { has_pair = true }
      }
    }

    labels = finder.find(starts)
    expect labels.size <= 2 and labels.is_empty() != (lines >= 20 and has_pair)
    expect labels.is_empty() or 2 * starts.count(form => labels.has(form)) >= lines
  }
}
