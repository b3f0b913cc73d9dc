// Laws that involve both a layer's writer and its reader. Each calls the real functions. In each,
// `content` is none for a null, so no text is ever mistaken for one.

import ./src/copy_text
import ./src/grammar

// A row's field stays on its line, ends where it was meant to, and reads back as what was written.
pub fn column_reads_back(content: [u8]?, later: [u8]) -> Bool {
  require content is not some(bytes) or not bytes.has(0)
  require later is [] | ['\t', ..]
  claim succeeds and result

  var field = List<u8>()
  copy_text.add_field(edit field, content)
  if content is some(bytes) {
    proof escaped_reads_back(bytes)
    proof escaped_is_one_field(bytes, later)
  }

  not field.has('\n')
    and not field.has('\r')
    and copy_text.field_size(field + later) == field.size
    and copy_text.unescape(field) == content
}

proof fn escaped_reads_back(content: [u8]) {
  require not content.has(0)
  claim grammar.unescaped(grammar.escaped(content)) == some(content)
  claim grammar.escaped(content) != ['\\', 'N']

  if content.first() is some(byte) {
    escaped_reads_back(content[1..])
    prove grammar.first_spelling(grammar.escaped(content))
      == some((Int(byte), grammar.escape_of(byte).size))
    prove grammar.escaped(content)[grammar.escape_of(byte).size..] == grammar.escaped(content[1..])
  }
}

proof fn escaped_is_one_field(content: [u8], later: [u8]) {
  require later is [] | ['\t', ..]
  claim grammar.size_to_tab(grammar.escaped(content) + later) == grammar.escaped(content).size
  claim every byte in grammar.escaped(content) { byte is not '\n' | '\r' }

  if not content.is_empty() { escaped_is_one_field(content[1..], later) }
}
