import ../tests/helpers { remove_mark }

fn type_of(declaration: Str) -> Type { parse_columns("a {declaration}")[0].field_type }

test type_of {
  "BIGINT"                       => :scalar(:int8)
  "numeric(10, 2)"               => :scalar(:numeric(Modifier { precision: 10, scale: 2 }))
  "timestamp(3) with  time zone" => :scalar(:timestamp(:with_zone, 3))
  "character varying(20) [3][]"  => :array(:scalar(:text))
  "char(6)[]"                    => :array(:scalar(:char))
  "daterange[]"                  => :array(:range(:scalar(:date), :discrete))
  "range( float8 )"              => :range(:scalar(:float8), :continuous)
  "(b text[])[]"                 => :array(:record([Field { name: "b", field_type: :array(:scalar(:text)) }]))
}

test "each of SQL's names is the same type as its short one" {
  (long, short) = each(
    ("boolean", "bool"),
    ("smallint", "int2"),
    ("integer", "int4"),
    ("int", "int4"),
    ("real", "float4"),
    ("double precision", "float8"),
    ("decimal", "numeric"),
    ("varchar", "text"),
    ("CHARACTER(2)", "char"),
    ("character", "char"),
    ("bpchar", "char"),
    ("timestamp without time zone", "timestamp"),
    ("(b int) [] [] ", "(b int)[]"),
  )

  expect type_of(long) == type_of(short)
}

test "a modifier is read as the database reads it" {
  (odd, usual) = each(
    ("decimal(3)", "numeric(3,0)"),
    ("NUMERIC ( 01 , - 1000 ) []", "numeric(1,-1000)[]"),
    ("decimal(1000, 1000)", "numeric(1000,1000)"),
    ("timestamp( 0 ) without time zone", "timestamp(0)"),
    ("timestamp with time zone(2)", "timestamptz(2)"),
    ("timestamp(6)", "timestamp"),
    ("timestamp(7)", "timestamp"),
    ("timestamptz(2147483647)", "timestamptz"),
  )

  expect type_of(odd) == type_of(usual)
}

test "any other type's modifier is ignored" {
  name = each("varchar", "char", "int", "date", "numrange", "tsrange")
  expect type_of(name + each("(0)", "()", "(-1,2,3)")) == type_of(name)
}

test "a name is kept as it's declared" {
  columns = parse_columns(` Größe int ,"a.b ""c""" text `)
  expect columns.map(column => column.name) == ["Größe", `"a.b ""c"""`]
}

fn fault_in(declaration: Str) -> (fault.Problem, Int)? {
  _ = parse_columns(declaration) catch found { return (found.problem, found.offset) }
  none
}

test fault_in {
  ""              => some((:unexpected_end, 0))
  "a, b"          => some((:unexpected_byte, 1))
  "a int,"        => some((:unexpected_end, 6))
  "a (b money)"   => some((:unknown_type, 5))
  "a (b int"      => some((:unexpected_end, 8))
  "a range(int"   => some((:unexpected_end, 11))
  "a char(2"      => some((:unexpected_end, 8))
  "a int["        => some((:unexpected_end, 6))
  "a int)"        => some((:unexpected_byte, 5))
  "a int, a text" => some((:duplicate_name, 7))
  `a int, "b int` => some((:unclosed_quote, 7))
}

test "a modifier that the database wouldn't take is refused at the ^" {
  (marked, problem) = each(
    ("a numeric(^0)", fault.Problem.out_of_range),
    ("a numeric(^1001)", :out_of_range),
    ("a decimal( ^-5,2)", :out_of_range),
    ("a numeric(5,^1001)", :out_of_range),
    ("a (b range(numeric(5,^-1001)[]))", :out_of_range),
    ("a numeric(^18446744073709551621)", :out_of_range),
    ("a timestamp(^-1) with time zone", :out_of_range),
    ("a numeric(^)", :unexpected_byte),
    ("a numeric(5,^)", :unexpected_byte),
    ("a numeric(5 ^2)", :unexpected_byte),
    ("a numeric(5,-^-2)", :unexpected_byte),
    ("a numeric(5,2^,1)", :unexpected_byte),
    ("a timestamp( ^)", :unexpected_byte),
    ("a timestamptz(3^,0)", :unexpected_byte),
    ("a timestamp(3) with time zone^(0)", :unexpected_byte),
  )

  (declaration, offset) = remove_mark(marked)
  expect fault_in(declaration) == (problem, offset)
}

test "types nest only so deep" {
  expect type_of("(a ".repeat(31) + "int" + ")".repeat(31)) succeeds
  expect type_of("(a ".repeat(each(32, 100_000))) fails Fault { problem: :too_deep, offset: 97 }
}

test "a declaration that isn't UTF-8 is refused" {
  expect parse_columns(['a', 0xf6, ' ', 'i', 'n', 't']) fails Fault {
    problem: :unexpected_byte,
    offset: 1,
  }
}
