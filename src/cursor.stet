// A position in the text of one value, with the steps that the readers of every type share.

import ./fault { Fault }
import ./grammar

// What the database counts as whitespace.
pub const spaces = ascii_set(" \t\n\r\u{b}\u{c}")
const digits = ascii_set("0123456789")

// A part of a text, and the offset at which it begins there.
pub data Token { text: [u8], start: Size }

pub spec fn Token.end(self) -> Int { @start + @text.size }

pub spec fn texts(tokens: [Token]) -> [[u8]] { tokens.map(token => token.text) }

pub type Cursor { pub readonly text: [u8], pub readonly at: Size } where at <= text.size

pub fn Cursor.new(text: [u8]) -> Cursor { Cursor { text, at: 0 } }

pub fn Cursor.rest(self) -> [u8] { @text[@at..] }

pub fn Cursor.peek(self) -> u8? { @text.get(@at) }

pub fn Cursor.eat(edit self, byte: u8) -> Bool {
  if @peek() != byte { return false }
  @at += 1
  true
}

// Steps over `word` if it comes next, in either case.
pub fn Cursor.eat_word(edit self, word: [u8]) -> Bool {
  next = @text.slice(@at, @at + word.size) else return false
  if not next.equals_no_case_ascii(word) { return false }
  @at += word.size
  true
}

pub fn Cursor.eat_token(edit self, size: Size) -> Token {
  require size <= @rest().size

  start = @at
  @at += size
  Token { text: @text[start..@at], start }
}

// Steps over a sign if there is one, and returns whether it was a minus.
pub fn Cursor.eat_sign(edit self) -> Bool { not @eat('+') and @eat('-') }

// Returns the digits that come next, of which there may be none.
pub fn Cursor.eat_digits(edit self) -> [u8] {
  claim every digit in result { digit is '0'..='9' }

  start = @at
  @at = @text.skip(start, digits)
  @text[start..@at]
}

pub fn Cursor.expect_digit(edit self, radix: Int) -> Int fails Fault {
  require 2 <= radix <= 16
  claim if succeeds { 0 <= result < radix }

  digit = @peek()?.to_digit(radix) else fail @unexpected()
  @at += 1
  digit
}

// Reads a whole number from `low` to `high`, which may have a sign.
pub fn Cursor.expect_integer(edit self, low: Int, high: Int) -> Int fails Fault {
  claim if succeeds { low <= result <= high }

  start = @at
  _ = @eat_sign()
  if @eat_digits().is_empty() { fail @unexpected() }
  if @text[start..@at].to_int() is some(number) and low <= number <= high { return number }
  fail Fault { problem: :out_of_range, offset: start }
}

pub fn Cursor.skip_spaces(edit self) {
  claim @text == old @text and @at >= old @at and @rest() == grammar.after_spaces((old self).rest())

  @at = @text.skip(@at, spaces)
}

pub fn Cursor.expect_byte(edit self, byte: u8) fails Fault {
  if not @eat(byte) { fail @unexpected() }
}

// Fails unless only whitespace is left.
pub fn Cursor.expect_end(edit self) fails Fault {
  @skip_spaces()
  if @at < @text.size { fail @unexpected() }
}

// Returns the fault to report when what comes next isn't what was wanted.
pub fn Cursor.unexpected(self) -> Fault {
  Fault { problem: if @at < @text.size { :unexpected_byte } else { :unexpected_end }, offset: @at }
}
