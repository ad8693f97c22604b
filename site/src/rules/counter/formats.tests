import ./made_up_texts { Pieces, spelled, texts_from }
import ./tally { Tally, add_text, counts_in }

test format_of {
  `<?xml`                   => :xml
  `{\rtf`                   => :rtf
  `{"`                      => :json
  "[\r\n  \{"               => :json
  `File type = "ooTextFile` => :praat
  ""                        => none
  `{`                       => none
  `{hlær} já`               => none
  `[hlær] {já}`             => none
  `["já"]`                  => none
  `{ \rtf`                  => none
  `{\an8}já`                => none
  `já {"`                   => none
  `File type = "other"`     => none
}

// How other programs save speech, which goes at the "#". There may be white space at a "~".
table Export      | pattern: Str {
  elan            | `<?xml version='1.0'?><speech>#</speech>`
  word_processor  | `{\rtf1\ansi #\par}`
  json_object     | `{~"text": "#"}`
  json_list       | `[~{~"start": 0, "text": "#"}]`
  text_grid       | `File type = "ooTextFile"~text = "#"`
  short_text_grid | `File type = "ooTextFile short"~"#"`
}

table Blank | text: Str {
  nothing   | ""
  mark      | "\u{feff}"
  indent    | " \t\r\n"
  mixed     | "\u{feff}\n\u{a0}"
}

test "code leaves no trace in the tally, whatever its format and its blanks" (
  pieces: Pieces,
  start: Blank,
  gap: Blank,
  skips_markup: Bool,
) {
  var tally = Tally(skips_markup: skips_markup), without_code = Tally()
  for text in texts_from(pieces) {
    for export in Export.all {
      code = start.text + export.pattern.replace("~", gap.text).replace("#", spelled(text))
      expect add_text(edit tally, code).words_skipped() == 0
    }

    _ = add_text(edit tally, spelled(text))
    _ = add_text(edit without_code, spelled(text))
  }

  expect counts_in(tally) == counts_in(without_code)
}

test "a text is only taken for XML if it begins as XML does" {
  var tally = Tally()
  expect add_text(edit tally, each("já <?xml", "<xml>", "<? xml", "?xml")) == :counted(0, 0, [])
}
