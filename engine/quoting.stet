// Writes a caller's name in quotation marks. Names come from data, so one mustn't be able to end
// its quotation or its line, and pass for the sentence's own words.

const ordinary = ascii_set_where(byte => ' ' <= byte <= '~' and byte is not ('"' | '\\'))

internal inline fn add_quoted(edit out: Text, name: Str) {
  out.push('"')
  if name.bytes.skip(0, ordinary) == name.size {
    out.add(name)
  } else {
    add_escaped(edit out, name)
  }

  out.push('"')
}

internal fn quoted(name: Str) -> Text {
  var out = ""
  add_quoted(edit out, name)
  out
}

fn add_escaped(edit out: Text, name: Str) {
  for char in name.chars {
    if char.is_unsafe_to_print() {
      out.add("\\u\{{Int(char).hex(1)}\}")
    } else {
      if char is '"' | '\\' { out.push('\\') }
      out.push_char(char)
    }
  }
}
