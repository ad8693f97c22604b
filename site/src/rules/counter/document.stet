// A file or the pasted text, as it's given to the counter. Names may repeat.
pub data Document { name: Text, contents: Contents }

// What came of reading a file. A folder is unreadable.
pub type Contents = text(Text) | not_utf8 | unreadable

pub fn Document.bytes(self) -> Int {
  if @contents is :text(text) { text.size } else { 0 }
}
