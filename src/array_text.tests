fn elements_of(text: Str) -> List<Text?> {
  split(text).elements.map(token => read_element(token.text).map(bytes => bytes.utf8_lossy()))
}

test "only the bare word NULL is a null" {
  expect elements_of(`{NULL, nUll ,"NULL",N\ULL,"",NULLS}`)
    == [none, none, some("NULL"), some("NULL"), some(""), some("NULLS")]
}

test "whitespace around an element is dropped unless it's quoted or escaped" {
  expect elements_of(` { a b , " c " ,\ d\  } `) == [some("a b"), some(" c "), some(" d ")]
}

fn dimensions_of(text: Str) -> List<(Int, Int)> {
  split(text).dimensions.map(dimension => (Int(dimension.first_index), Int(dimension.size)))
}

test dimensions_of {
  `{}`                          => []
  `{{},{}}`                     => []
  `{a,b}`                       => [(1, 2)]
  `{{a,b,c},{d,e,f}}`           => [(1, 2), (1, 3)]
  `[-1:0] [1] = {{a},{b}}`      => [(-1, 2), (1, 1)]
  `[2147483646:2147483646]={a}` => [(2147483646, 1)]
  `{{{{{{a}}}}}}`               => List.filled(6, (1, 1))
}

fn fault_in(text: Str) -> (fault.Problem, Int)? {
  _ = split(text) catch found { return (found.problem, found.offset) }
  none
}

test fault_in {
  `a`                  => some((:unexpected_byte, 0))
  `{a,}`               => some((:unexpected_byte, 3))
  `{,a}`               => some((:unexpected_byte, 1))
  `{a"b"}`             => some((:unexpected_byte, 2))
  `{"a""b"}`           => some((:unexpected_byte, 4))
  `{a}}`               => some((:unexpected_byte, 3))
  `{a\}`               => some((:unexpected_end, 4))
  `{a,"b\"}`           => some((:unclosed_quote, 3))
  `{{a},b}`            => some((:ragged_array, 5))
  `{a,{}}`             => some((:ragged_array, 3))
  `{{a},{b,c}}`        => some((:ragged_array, 5))
  `{{{{{{{a}}}}}}}`    => some((:too_many_dimensions, 6))
  `[1:3]={a,b}`        => some((:wrong_dimensions, 0))
  `[1:0]={}`           => some((:wrong_dimensions, 1))
  `[1:1]{a}`           => some((:unexpected_byte, 5))
  `[1:2147483647]={a}` => some((:out_of_range, 3))
}
