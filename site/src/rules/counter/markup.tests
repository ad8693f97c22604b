import ./made_up_texts { Pieces, spelled, texts_from }
import ./tally { Tally, add_text, counts_in }
import ./wording { with_line_feeds }

fn pieces_of(text: Str) -> List<Text> { unicode.words(text).map(piece => "{piece}") }

fn speech_in(text: Str) -> Text { pieces_of(part(with_line_feeds(text)).speech).join(" ") }

test speech_in {
  "[00:01:02] ANNA: já já [hlær] nei"     => "já já nei"
  "00:01:05,500 Jón: hann sagði: komdu"   => "hann sagði: komdu"
  "Jón Þór: já [óskýrt"                   => "Jón Þór: já [óskýrt"
  "já[hlær]nei"                           => "já nei"
  "[a [b] c] d"                           => "c] d"
  "[a\nb] [c\rd] [e]"                     => "[a b] [c d]"
  "A: já\r\nB: nei\rC: sko"               => "já nei sko"
  "A: B: já"                              => "B: já"
  "A[x]: já"                              => "A : já"
  "12:30: (1:2) A: klukkan 14:30"         => "klukkan"
  "10:30am 01.02 1: :2"                   => "10:30am 01.02 1: :2"
  "0:01 --> 0:02 A: já"                   => "--> A: já"
  "A:já"                                  => "A:já"
  "A:\u{a0}já\u{2003}0:01"                => "já"
  "\u{feff}[0:01] \u{200e} A:\u{200e} já" => "\u{200e} já"
}

test "a line is a subtitle's number only if it's just digits, and directly above two times" {
  for (text, speech) in [
    ("12\n0:01 --> 0:02\n1944", "--> 1944"),
    ("12\r0:01 --> 0:02 align:start", "--> align:start"),
    ("\u{200e} 1\u{200e}2\t\r\n \u{200e} 0:01 \u{200e} --> 0:02", "\u{200e} \u{200e} -->"),
    ("1\n2\n0:01-->0:02", "1"),
    ("12\n\n0:01 --> 0:02", "12 -->"),
    ("12\r\n\r\n0:01 --> 0:02", "12 -->"),
    ("12\n\r0:01 --> 0:02", "12 -->"),
    ("1 2\n0:01 --> 0:02", "1 2 -->"),
    ("12.\n0:01 --> 0:02", "12. -->"),
    ("a12\n0:01 --> 0:02", "a12 -->"),
    ("12 [a]\n0:01 --> 0:02", "12 -->"),
    ("12\n0:01 0:02", "12"),
    ("12\n0:01 -> 0:02", "12 ->"),
    ("12\n0:01 -->", "12 -->"),
    ("12\n0:01 --> já 0:02", "12 --> já"),
    ("12\n01 --> 0:02", "12 01 -->"),
    ("12\n0:01 1 --> 0:02", "12 1 -->"),
    ("12\njá 0:01 --> 0:02", "12 já -->"),
    ("0:01 --> 0:02\n12", "--> 12"),
  ] {
    expect speech_in(text) == speech
  }
}

// A slow model of README.md's three steps for a line: notes in square brackets, then time stamps,
// and then a name. This gives the pieces that remain.
fn plainly_skipped(line: Str) -> List<Text> {
  chars = line.char_list()
  var unbracketed = "", at = 0
  while at < chars.size {
    if chars[at] == '[' and chars[at..].find(']') is some(length) {
      unbracketed.push(' ')
      at += length
    } else {
      unbracketed.push_char(chars[at])
    }

    at += 1
  }

  remaining = pieces_of(unbracketed).filter(piece => {
    digits = piece.replace("7", "0")
    piece.has('a') or piece.contains("þ") or not digits.contains("0:0")
  })

  if remaining.first() is some(first) and first.ends_with(":") { remaining[1..] } else { remaining }
}

const scraps: List<Text> = [
  "a",
  "þ",
  "0",
  "7",
  ":",
  ": ",
  "7:0",
  "[",
  "]",
  "-",
  " ",
  " ",
  "\t",
  "\u{a0}",
]

test "just what the three steps say is skipped, and no letter or digit is lost" (
  lines: List<List<u8>>,
) {
  written = lines.map(line => line.map(scrap => scraps[Int(scrap) % scraps.size]).join(""))
  text = written.join(each("\n", "\r\n", "\r"))
  parted = part(with_line_feeds(text))
  expect pieces_of(parted.speech) == written.flat_map(line => plainly_skipped(line))
  for sign in ["a", "þ", "0", "7"] {
    expect parted.speech.count(sign) + parted.markup.count(sign) == text.count(sign)
  }
}

// How a program writes a cue's number and its times.
table CueStyle | heading: Str {
  subrip       | "#\n00:00:01,000 --> 00:00:03,000"
  web_vtt      | "#\n00:01.000 --> 00:03.000"
  tight        | "#\n0:01-->0:03"
  padded       | "\u{feff} # \n\t0:01\u{a0}-->  0:03 "
  unnumbered   | "00:01.000 --> 00:03.000"
}

type CueWords = Int where 1 <= it <= 12

// Each word is a bare number on a line of its own, so that it looks just like a cue's.
fn as_subtitles(text: [Int], style: CueStyle, cue_words: CueWords) -> Text {
  var written = ""
  for i, cue in text.chunks(cue_words) {
    written += style.heading.replace("#", "{i + 1}") + "\n"
    written += cue.map(word => "{word}\n").join("") + "\n"
  }

  written
}

test "subtitles have the counts of the speech in them, however they're cut and numbered" (
  pieces: Pieces,
  style: CueStyle,
  cue_words: CueWords,
) {
  line_end = each("\n", "\r\n", "\r")
  var plain = Tally(), subtitled = Tally(skips_markup: true)
  for text in texts_from(pieces) {
    said = add_text(edit plain, spelled(text))
    shown = add_text(edit subtitled, as_subtitles(text, style, cue_words).replace("\n", line_end))
    expect shown.words_left_out() == said.words_left_out()
  }

  expect counts_in(subtitled) == counts_in(plain)
}
