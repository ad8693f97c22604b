// Parts a transcript's speaker names, time stamps, subtitle numbers and notes from what was said.
import unicode

// Each word of the text is in just one of these.
pub data Parted { speech: Text = "", markup: Text = "" }

// Lines have to end in line feeds. Those that can't hold markup are copied together, since a text
// may have one for each word.
pub fn part(lines: Str) -> Parted {
  if not may_hold_markup(lines) { return Parted { speech: lines } }

  var parted = Parted {}, parted_to = 0, start = 0
  for line in lines.split('\n') {
    end = start + line.size
    is_cue =
      is_number(line) and end < lines.size and begins_with_cue_times(lines[end + 1..].cut('\n').0)
    if is_cue or may_hold_markup(line) {
      parted.speech.add(lines[parted_to..start])
      if is_cue {
        add_apart(edit parted.markup, line)
      } else {
        parted.add_pieces(without_notes(line, edit parted.markup))
      }

      parted_to = end
    }

    start = end + 1
  }

  parted.speech.add(lines[parted_to..])
  parted
}

fn may_hold_markup(text: Str) -> Bool { text.has(':') or text.has('[') }

fn is_number(line: Str) -> Bool {
  var has_digit = false, has_ended = false
  for c in line.chars {
    if unicode.is_digit(c) and not has_ended {
      has_digit = true
    } else if not is_unseen(c) {
      return false
    } else if c.is_space() {
      has_ended = has_digit
    }
  }

  has_digit
}

// A subtitle's times are written as "00:00:01,000 --> 00:00:03,000", and its settings may follow.
fn begins_with_cue_times(line: Str) -> Bool {
  (before, some(after)) = line.cut_text("-->") else return false
  (start, between) = first_piece(before)
  is_time_stamp(start)
    and unicode.trim_where(between, is_unseen).is_empty()
    and is_time_stamp(first_piece(after).0)
}

// Also gives what follows the piece.
fn first_piece(text: Str) -> (Str, Str) {
  unicode.split_prefix_where(unicode.trim_where(text, is_unseen), c => not c.is_space())
}

fn without_notes(line: Str, edit markup: Text) -> Text {
  var kept = "", rest = line
  while rest.cut('[') is (before, some(opened)) and opened.cut(']') is (note, some(after)) {
    add_apart(edit kept, before)
    add_apart(edit markup, note)
    rest = after
  }

  kept.add(rest)
  kept
}

// A stamp and a name both have a colon, so only the pieces round the colons are looked at.
fn Parted.add_pieces(edit self, line: Str) {
  var rest = line, is_first = true
  while rest.bytes.find(':') is some(colon) {
    (before, _) = unicode.split_suffix_where(rest[..colon], c => not c.is_space())
    (piece, after) = unicode.split_prefix_where(rest[before.size..], c => not c.is_space())
    @speech.add(before)
    rest = after
    is_first = is_first and unicode.trim_where(before, is_unseen).is_empty()
    if is_time_stamp(piece) {
      add_apart(edit @markup, piece)
      continue
    }

    is_name = is_first and unicode.trim_where(piece, is_unseen).ends_with(":")
    if is_name { add_apart(edit @markup, piece) } else { @speech.add(piece) }
    is_first = false
  }

  @speech.add(rest)
}

fn is_time_stamp(piece: Str) -> Bool {
  var has_time = false, last = ' ', before_last = ' '
  for c in piece.chars {
    if unicode.is_letter(c) { return false }
    if is_unseen(c) { continue }
    if last == ':' and unicode.is_digit(before_last) and unicode.is_digit(c) { has_time = true }
    before_last = last
    last = c
  }

  has_time
}

// A byte order mark or a mark of direction mustn't hide a name that's plain to the eye.
fn is_unseen(c: Char) -> Bool { c.is_space() or unicode.is_default_ignorable(c) }

fn add_apart(edit text: Text, more: Str) {
  text.add(more)
  text.push(' ')
}
