// Texts for tests that generate their inputs. Some set a few words down in many ways, and some
// quote each other.

pub const vocabulary: List<Text> = ["já", "á", "þú", "fiskur", "suður-afríka", "o'er", "1944"]

const gaps: List<Text> = [
  " ",
  "\r\n",
  "\u{a0}",
  ", ",
  "--",
  "---",
  "—",
  " - ",
  "- ",
  "…",
  "--'",
  "' '",
  "/",
  " ❤\u{fe0f} ",
]

// Each of these changes how a text is stored or printed, and not what it says.
const disguises: List<(Text, Text)> = [
  ("-", "\u{2010}"), ("-", "\u{2011}"), ("'", "’"), ("fi", "ﬁ"), ("á", "a\u{301}"), ("þ", "Þ"),
  ("ur", "\u{ad}ur"), ("ur", "\u{200b}ur"), ("-", "\u{2060}-\u{2060}"), ("f", "f\u{200c}"),
]

pub fn word_at(index: u8) -> Text { vocabulary[Int(index) % vocabulary.size] }

pub fn words_of(said: [(u8, u8)]) -> List<Int> {
  said.map(((word, _)) => Int(word) % vocabulary.size)
}

// Each item of `said` picks a word, and the gap after it.
pub fn set_down(said: [(u8, u8)], changes: [u8]) -> Text {
  var text = ""
  for (word, gap) in said { text += word_at(word) + gaps[Int(gap) % gaps.size] }
  for change in changes {
    (plain, disguised) = disguises[Int(change) % disguises.size]
    text = text.replace(plain, disguised)
  }

  text
}

// Random words would never repeat for long, so texts are built from these pieces. A chant goes
// round a few words. A quotation may begin anywhere in what's been said, so it can run on from one
// text into the next, or into itself.
pub type Piece =
  | fresh(Length)
  | chant(Period, Length)
  | quotation(u16, Length)
  | next_text
  | copied(u8)

pub type Pieces = List<Piece> where it.size <= 12
pub type Period = Int where 1 <= it <= 3

pub table Length | words: Int {
  one            | 1
  half           | 25
  just_under     | 49
  exact          | 50
  just_over      | 51
  long           | 120
}

// Each word is a number.
pub fn texts_from(pieces: [Piece]) -> List<List<Int>> {
  var texts = List<List<Int>>(), said = List<Int>(), start = 0
  for piece in pieces {
    match piece {
      :fresh(length) => for _ in 0..length.words { said.push(said.size) }
      :chant(period, length) => for i in 0..length.words { said.push(i % period) }
      :quotation(from, length) => if not said.is_empty() {
        first = Int(from) % said.size
        for i in 0..length.words { said.push(said[first + i]) }
      }
      :next_text | :copied(_) => {
        texts.push(said[start..])
        start = said.size
        if piece is :copied(which) { texts.push(texts[Int(which) % texts.size]) }
      }
    }
  }

  texts.push(said[start..])
  texts
}

pub fn spelled(text: [Int]) -> Text { text.map(word => "w{word}").join(" ") }
