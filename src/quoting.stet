// The double quotes and backslashes that records, ranges and arrays put around what they hold.
//
// A backslash stands for the byte after it. A quote opens or closes a quoted part, except that two
// quotes inside such a part stand for one.

// Returns the bytes that a token spells.
pub fn unquote(token: [u8]) -> List<u8> {
  var content = List<u8>(), at = 0, is_quoted = false
  content.reserve(token.size)
  while at < token.size {
    if begins_pair(token[at..], is_quoted) {
      content.push(token[at + 1])
      at += 2
    } else {
      if token[at] == '"' { is_quoted = not is_quoted } else { content.push(token[at]) }
      at += 1
    }
  }

  content
}

// Turns an offset in what `unquote` returned into the offset in `token` where that byte is spelled.
// The end of the content is just after its last byte's spelling, so it's at a closing quote and not
// beyond it.
pub fn locate(token: [u8], offset: Size) -> Size {
  claim result <= token.size

  var at = 0, is_quoted = false, count = 0, content_end = 0
  while at < token.size {
    is_pair = begins_pair(token[at..], is_quoted)
    if token[at] == '"' and not is_pair {
      is_quoted = not is_quoted
      at += 1
    } else {
      if count == offset { return at }
      count += 1
      at += if is_pair { 2 } else { 1 }
      content_end = at
    }
  }

  content_end
}

// Whether `text` begins with two bytes that stand for the second of them.
pub fn begins_pair(text: [u8], is_quoted: Bool) -> Bool {
  text is ['\\', _, ..] or (is_quoted and text is ['"', '"', ..])
}

// Arrays write a quote as \" and records and ranges write it as "".
pub type QuoteEscape = backslash | doubled

// Appends `content` between quotes.
pub fn add_quoted(edit out: List<u8>, content: [u8], escape: QuoteEscape) {
  out.push('"')
  for byte in content {
    if byte is '"' | '\\' {
      out.push(if escape is :doubled { byte } else { '\\' })
    }

    out.push(byte)
  }

  out.push('"')
}
