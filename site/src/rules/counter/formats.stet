// Knows a file of code by how it begins. Its code would count as words, and cut real ones apart.
import unicode

pub table Format | description: Str {
  xml            | "XML"
  rtf            | "RTF"
  json           | "JSON"
  praat          | "a Praat file"
}

pub fn format_of(text: Str) -> Format? {
  start = unicode.trim(text)
  if start.starts_with("<?xml") { return :xml }
  if start.starts_with(`{\rtf`) { return :rtf }
  if opens_with(start, `{`, `"`) or opens_with(start, `[`, `{`) { return :json }
  if start.starts_with(`File type = "ooTextFile`) { return :praat }
  none
}

fn opens_with(text: Str, bracket: Str, next: Str) -> Bool {
  text.strip_prefix(bracket) is some(rest) and unicode.trim(rest).starts_with(next)
}
