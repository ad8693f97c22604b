// The running count of how often each form has been said, and in how many recordings.
import ../sample { Count }
import ./repeats { FormId }

// The three lists have an item for each form, at its id. A form's spread is the number of
// recordings that it's in, and `last_heard` has the latest of them, counting from 1.
pub type Occurrences {
  pub readonly frequencies: List<Count>,
  pub readonly spreads: List<Count>,
  last_heard: List<Count>,
  pub readonly recordings: Count,
}
  // Every form is counted at least once, however many of its words were left out as repeats.
  claim every times in @frequencies { times >= 1 }
  // A form has a word in each of its recordings, and every recording has a form.
  claim @spreads.size == @frequencies.size and @last_heard.size == @frequencies.size
  claim every id in 0..@frequencies.size {
    1 <= @spreads[id] <= @frequencies[id] and @spreads[id] <= @last_heard[id] <= @recordings
  }
  claim @spreads.sum() >= @recordings

pub fn Occurrences.new() -> Occurrences {
  claim result.frequencies.is_empty()

  Occurrences { frequencies: [], spreads: [], last_heard: [], recordings: 0 }
}

// Counts a text's words, but for its repeats. With this text, there are `forms` forms in all.
pub fn Occurrences.add(edit self, words: [FormId], is_repeated: [Bool], forms: Size) {
  spec forms_before = (old @frequencies).size

  // Each new form is in the text, and isn't taken for a repeat when it's first said.
  proved require forms >= @frequencies.size and is_repeated.size == words.size
  proved require every id in @frequencies.size..forms {
    any word in words { word == id }
  }

  proved require every i in 0..words.size {
    if is_repeated[i] { words[i] < @frequencies.size or words[..i].has(words[i]) }
  }

  claim @frequencies.size == forms
  claim every id in words { id < forms }

  new_forms = forms - @frequencies.size
  @frequencies.grow_by(new_forms, 0)
  @spreads.grow_by(new_forms, 0)
  @last_heard.grow_by(new_forms, 0)
  recording = @recordings + 1
  for i, id in words {
    invariant every earlier in 0..forms_before { @frequencies[earlier] >= 1 }
    invariant every earlier in words[..i] {
      earlier < @frequencies.size and @frequencies[earlier] >= 1
    }

    invariant recording - 1 <= @recordings <= recording and @spreads.sum() >= @recordings
    invariant every form in 0..forms {
      @spreads[form] <= @frequencies[form]
        and @spreads[form] <= @last_heard[form] <= @recordings
        and (@last_heard[form] == 0 or @spreads[form] >= 1)
        and (@frequencies[form] == 0 or @spreads[form] >= 1)
    }

    if is_repeated[i] { continue }
    @frequencies[id] += 1
    if @last_heard[id] < recording {
      @last_heard[id] = recording
      @spreads[id] += 1

      // A text only becomes a recording once one of its words is counted.
      @recordings = recording
    }
  }
}
