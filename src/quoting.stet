// The double quotes and backslashes that records, ranges and arrays put around what they hold.
//
// A backslash stands for the byte after it. A quote opens or closes a quoted part, except that two
// quotes inside such a part stand for one.

import ./grammar

// Returns the bytes that a token spells.
pub fn unquote(token: [u8]) -> List<u8> {
  claim result == grammar.unquoted(token, false)

  var content = List<u8>(), at = 0, is_quoted = false
  content.reserve(token.size)
  while at < token.size {
    if begins_pair(token[at..], is_quoted) {
      content.push(token[at + 1])
      at += 2
    } else {
      if token[at] == '"' { is_quoted = not is_quoted } else { content.push(token[at]) }
      at += 1
    }
  }

  content
}

// Turns an offset in what `unquote` returned into the offset in `token` where that byte is spelled.
// The end of the content is just after its last byte's spelling, so it's at a closing quote and not
// beyond it.
pub fn locate(token: [u8], offset: Size) -> Size {
  spec content = grammar.unquoted(token, false)

  claim result <= token.size
  claim if offset <= content.size {
    grammar.unquoted(token[result..], false) == content[offset..]
      or grammar.unquoted(token[result..], true) == content[offset..]
  }

  var at = 0, is_quoted = false, count = 0, content_end = 0
  while at < token.size {
    invariant 0 <= count <= min(offset, content.size) and 0 <= content_end <= at <= token.size
    invariant grammar.unquoted(token[at..], is_quoted) == content[count..]
    invariant grammar.unquoted(token[content_end..], false) == content[count..]
      or grammar.unquoted(token[content_end..], true) == content[count..]

    is_pair = begins_pair(token[at..], is_quoted)
    if token[at] == '"' and not is_pair {
      is_quoted = not is_quoted
      at += 1
    } else {
      if count == offset { return at }
      count += 1
      at += if is_pair { 2 } else { 1 }
      content_end = at
    }
  }

  content_end
}

// Whether `text` begins with two bytes that stand for the second of them.
pub fn begins_pair(text: [u8], is_quoted: Bool) -> Bool {
  text is ['\\', _, ..] or (is_quoted and text is ['"', '"', ..])
}

// Arrays write a quote as \" and records and ranges write it as "".
pub type QuoteEscape = backslash | doubled

// Appends `content` between quotes.
pub fn add_quoted(edit out: List<u8>, content: [u8], escape: QuoteEscape) {
  spec mark = if escape is :doubled { u8('"') } else { u8('\\') }

  claim out == old out + ['"'] + grammar.quoted_rest(content, mark)

  out.push('"')
  for at, byte in content {
    invariant out + grammar.quoted_rest(content[at..], mark)
      == old out + ['"'] + grammar.quoted_rest(content, mark)

    if byte is '"' | '\\' {
      out.push(if escape is :doubled { byte } else { '\\' })
    }

    out.push(byte)
  }

  out.push('"')
}
