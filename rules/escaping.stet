// Keeps each printed line to one line. Names, references and part numbers come from the caller, and
// a line break in one could print a false verdict. Whole lines are escaped, so that none is missed.

// Starts a new line, after the first.
pub fn add_line(edit text: Text, line: Str) {
  text.push('\n')
  add_escaped(edit text, line)
}

pub fn one_line(line: Str) -> Text {
  var text = ""
  add_escaped(edit text, line)
  text
}

fn add_escaped(edit text: Text, line: Str) {
  // Nearly every line is plain ASCII, which is faster to add all at once.
  if line.bytes.all(byte => byte is ' '..='~') { return text.add(line) }

  for c in line.chars {
    match c {
      '\n' => text.add("\\n")
      '\r' => text.add("\\r")
      '\t' => text.add("\\t")
      '\u{0}'..='\u{1F}' | '\u{7F}'..='\u{9F}' | '\u{2028}' | '\u{2029}' =>
        text.add("\\u\{{Int(c).hex(1).upper_ascii()}}")
      else => text.push_char(c)
    }
  }
}
