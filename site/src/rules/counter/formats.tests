test format_of {
  `<?xml`                   => :xml
  `{\rtf`                   => :rtf
  `{"`                      => :json
  "[\r\n  \{"               => :json
  `File type = "ooTextFile` => :praat
  ""                        => none
  `{`                       => none
  `{hlær} já`               => none
  `[hlær] {já}`             => none
  `["já"]`                  => none
  `{ \rtf`                  => none
  `{\an8}já`                => none
  `já {"`                   => none
  `File type = "other"`     => none
}
