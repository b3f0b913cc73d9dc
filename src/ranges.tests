import ./declarations
import ./numbers
import ./values { Bound }

type Small = Int where -3 <= it <= 3
type SmallBound = unbounded | inclusive(Small) | exclusive(Small)

fn bound_of(bound: SmallBound) -> Bound {
  match bound {
    :unbounded => :unbounded
    :inclusive(number) => :inclusive(:integer(number))
    :exclusive(number) => :exclusive(:integer(number))
  }
}

fn members(lower: SmallBound, upper: SmallBound) -> List<Int> {
  List.filled_by(11, index => index - 5).filter(number => {
    is_above = match lower {
      :unbounded => true
      :inclusive(low) => number >= low
      :exclusive(low) => number > low
    }

    is_below = match upper {
      :unbounded => true
      :inclusive(high) => number <= high
      :exclusive(high) => number < high
    }

    is_above and is_below
  })
}

test "two ranges of integers have the same form exactly when they have the same members" {
  var bounds: List<SmallBound> = [:unbounded], found = List<(Value, List<Int>)>()
  for number in -3..=3 { bounds.extend([:inclusive(number), :exclusive(number)]) }
  for lower in bounds {
    for upper in bounds {
      range = Range { lower: bound_of(lower), upper: bound_of(upper) }
      form = normalize(range, :scalar(:int4), :discrete) catch problem {
        expect problem == :reversed_range and members(lower, upper).is_empty()
        continue
      }

      found.push((form, members(lower, upper)))
    }
  }

  expect found.size == 15 * 15 - 4 * 21  // Just the pairs whose numbers are reversed are refused.
  for left in found {
    for right in found { expect (left.0 == right.0) == (left.1 == right.1) }
  }
}

test "a discrete range can't include its type's last value" {
  range = Range { lower: :unbounded, upper: :inclusive(:integer(2_147_483_647)) }
  expect normalize(range, :scalar(:int4), :discrete) fails :out_of_range
  expect normalize(range, :scalar(:int8), :discrete) succeeds
}

test "an infinite date stays as it's written" {
  range = Range { lower: :exclusive(:date(:minus_infinity)), upper: :inclusive(:date(:infinity)) }
  expect normalize(range, :scalar(:date), :discrete) == :range(range)
}

test "NaN is the greatest float" {
  range = Range {
    lower: :inclusive(:float8(F64.nan())),
    upper: :inclusive(:float8(F64.infinity())),
  }

  expect normalize(range, :scalar(:float8), :continuous) fails :reversed_range
}

test "the order of text is left to the database" {
  range = Range { lower: :inclusive(:text(['a'])), upper: :exclusive(:text(['B'])) }
  expect normalize(range, :scalar(:text), :continuous) == :range(range)
  point = Range { ..range, upper: :exclusive(:text(['a'])) }
  expect normalize(point, :scalar(:text), :continuous) == :empty_range
}

test "bounds that are records meet when they're equal, however their numbers are spelled" {
  lower = Value.record([:numeric(numbers.read_numeric("1e1"))])
  upper = Value.record([:numeric(numbers.read_numeric("10.0"))])
  range = Range { lower: :inclusive(lower), upper: :exclusive(upper) }
  expect normalize(range, :record(declarations.parse_columns("a numeric")), :continuous)
    == :empty_range
}
