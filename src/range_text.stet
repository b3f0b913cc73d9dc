// The layer of a range, such as [1,5), ("a b",) or empty. A bound with nothing in it is absent.

import ./cursor { Cursor, Token }
import ./fault { Fault }
import ./grammar
import ./record_text

// One side of a range, whose token is still quoted.
pub data Side { token: Token, is_inclusive: Bool }

pub spec fn Side.for_claims(self) -> grammar.Side {
  grammar.Side { token: @token.text, is_inclusive: @is_inclusive }
}

// Returns a range's lower and upper sides, or none if it's the word empty.
pub fn split(text: [u8]) -> (Side, Side)? fails Fault {
  claim match grammar.range_sides(text) {
    some((lower, upper)) => succeeds
      and result is some(sides)
      and sides.0.for_claims() == lower
      and sides.1.for_claims() == upper
    none => if grammar.is_empty_word(text) { succeeds and result is none } else { fails }
  }

  claim if fails Fault(found) { not grammar.is_flaw(found.problem) }
  claim if succeeds and result is some((lower, upper)) {
    lower.token.end() <= text.size and upper.token.end() <= text.size
  }

  var input = Cursor(text)
  input.skip_spaces()
  if input.eat_word("empty") {
    input.expect_end()
    return none
  }

  includes_lower = input.eat('[')
  if not includes_lower { input.expect_byte('(') }
  lower = record_text.eat_field(edit input, :parenthesis_or_bracket)
  input.expect_byte(',')
  upper = record_text.eat_field(edit input, :parenthesis_or_bracket)
  includes_upper = input.eat(']')
  if not includes_upper { input.expect_byte(')') }
  input.expect_end()

  (
    Side { token: lower, is_inclusive: includes_lower },
    Side { token: upper, is_inclusive: includes_upper },
  )
}
