fn type_of(declaration: Str) -> Type { parse_columns("a {declaration}")[0].field_type }

test type_of {
  "BIGINT"                       => :scalar(:int8)
  "numeric(10, 2)"               => :scalar(:numeric)
  "timestamp(3) with  time zone" => :scalar(:timestamp(:with_zone))
  "character varying(20) [3][]"  => :array(:scalar(:text))
  "daterange[]"                  => :array(:range(:scalar(:date), :discrete))
  "range( float8 )"              => :range(:scalar(:float8), :continuous)
  "(b text[])[]"                 => :array(:record([Field { name: "b", field_type: :array(:scalar(:text)) }]))
}

test "each of SQL's names is the same type as its short one" {
  (long, short) = each(
    ("boolean", "bool"),
    ("smallint", "int2"),
    ("integer", "int4"),
    ("int", "int4"),
    ("real", "float4"),
    ("double precision", "float8"),
    ("decimal", "numeric"),
    ("varchar", "text"),
    ("char(2)", "text"),
    ("character", "text"),
    ("bpchar", "text"),
    ("timestamp without time zone", "timestamp"),
    ("(b int) [] [] ", "(b int)[]"),
  )

  expect type_of(long) == type_of(short)
}

test "a name is kept as it's declared" {
  columns = parse_columns(` Größe int ,"a.b ""c""" text `)
  expect columns.map(column => column.name) == ["Größe", `"a.b ""c"""`]
}

fn fault_in(declaration: Str) -> (fault.Problem, Int)? {
  _ = parse_columns(declaration) catch found { return (found.problem, found.offset) }
  none
}

test fault_in {
  ""              => some((:unexpected_end, 0))
  "a, b"          => some((:unexpected_byte, 1))
  "a int,"        => some((:unexpected_end, 6))
  "a (b money)"   => some((:unknown_type, 5))
  "a (b int"      => some((:unexpected_end, 8))
  "a range(int"   => some((:unexpected_end, 11))
  "a char(2"      => some((:unexpected_end, 8))
  "a int["        => some((:unexpected_end, 6))
  "a int)"        => some((:unexpected_byte, 5))
  "a int, a text" => some((:duplicate_name, 7))
  `a int, "b int` => some((:unclosed_quote, 7))
}

test "types nest only so deep" {
  expect type_of("(a ".repeat(31) + "int" + ")".repeat(31)) succeeds
  expect type_of("(a ".repeat(each(32, 100_000))) fails Fault { problem: :too_deep, offset: 97 }
}

test "a declaration that isn't UTF-8 is refused" {
  expect parse_columns(['a', 0xf6, ' ', 'i', 'n', 't']) fails Fault {
    problem: :unexpected_byte,
    offset: 1,
  }
}
