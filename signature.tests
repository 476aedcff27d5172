import ./marshal { both, gets_terminator, input, integer, output, spared_by_failure }

fn mistake_in(parameters: [Parameter]) -> Mistake? {
  _ = Signature.new(1, parameters) catch e { return e.mistake }
  none
}

test "the usual shapes of C functions are accepted" {
  expect mistake_in([]) is none
  expect mistake_in([output(:argument(2)), input(:argument(2)), :value]) is none
  expect mistake_in([:value, output(:argument(2), :by_result), :value]) is none
  expect mistake_in([output(:stored_at(1), :stored_at(1)), integer(:both, each(1, 2, 4, 8))])
    is none
  expect mistake_in([both(:argument(1), :stored_at(2)), :value, integer(:output, 4)]) is none
}

test "a length can't come from a pointer, or from a parameter that isn't there" {
  index = each(0, 1, 2)
  length = each(Length.argument(index), :argument_plus_one(index))
  expect mistake_in([input(length), input(:fixed(4))]) == :length_not_a_value
}

test "a stored length has to be one whole integer that's sent" {
  holder = each(
    :value,
    integer(:output, 8),
    integer(:input, 3),
    input(:fixed(2)),
    both(:fixed(1), :by_result),
    both(:fixed(1), :through_terminator),
    both(:fixed(1), :all_unless_negative),
  )
  expect mistake_in([input(:stored_at(1)), holder]) == :length_not_sent
  expect mistake_in([input(:stored_at(each(0, 1)))]) == :length_not_sent
}

test "a stored count of filled items has to be one whole integer that's returned" {
  holder = each(:value, integer(:input, 8), integer(:both, 16))
  expect mistake_in([output(:fixed(4), :stored_at(1)), holder]) == :filled_not_returned
  expect mistake_in([output(:fixed(1), :stored_at(each(0, 1)))]) == :filled_not_returned
}

test "an input can't be partly filled, and the failure names it" {
  filled = each(Filled.by_result, :all_unless_negative, :through_terminator)
  pointer = Pointer { direction: :input, length: :fixed(4), filled }
  expect Signature.new(1, [:value, :pointer(pointer)]) fails BadSignature {
    parameter: 1,
    mistake: :filled_input,
  }
}

test "an output can't be measured by its terminator" {
  expect mistake_in([input(:terminated, item_size: each(1, 4))]) is none
  expect mistake_in([output(each(:terminated, :terminated_within(:fixed(4))))]) == :string_not_sent
}

test "a limit can't come from a pointer, or from a parameter that isn't there" {
  expect mistake_in([input(:terminated_within(:argument(1))), :value]) is none
  expect mistake_in([input(:terminated_within(:argument(each(0, 1, 2)))), integer(:input, 8)])
    == :limit_not_a_value
}

test "a string that goes both ways has no limit, and comes back whole or through its terminator" {
  expect mistake_in([both(:terminated, each(:all, :through_terminator))]) is none
  expect mistake_in([both(:terminated_within(each(:fixed(4), :argument(1)))), :value])
    == :limit_not_input
  filled = each(Filled.by_result, :all_unless_negative, :stored_at(1))
  expect mistake_in([both(:terminated, filled), integer(:output, 8)]) == :filled_string
}

test "a buffer with any length can get a terminator, if it's filled by a count" {
  length = each(Length.fixed(8), :argument(1), :argument_plus_one(1), :stored_at(2))
  filled = each(Filled.by_result, :stored_at(2))
  buffer = each(output(length, filled), both(length, filled))
  expect mistake_in([gets_terminator(buffer), :value, integer(:both, 4)]) is none
}

test "no other buffer can get a terminator" {
  filled = each(Filled.all, :all_unless_negative, :through_terminator)
  buffer = each(
    input(:argument(1)),
    input(:terminated),
    output(:argument(1), filled),
    both(:argument(1), filled),
    both(:terminated),
  )
  expect Signature.new(1, [gets_terminator(buffer), :value]) fails BadSignature {
    parameter: 0,
    mistake: :filled_not_counted,
  }
}

test "an input can't get a terminator by saying that it's filled by a count" {
  pointer = Pointer { direction: :input, length: :fixed(4), filled: :by_result }
  expect mistake_in([gets_terminator(:pointer(pointer))]) == :filled_input
}

test "any buffer that comes back can be spared by a failure" {
  length = each(Length.fixed(8), :argument(1), :stored_at(2))
  filled = each(Filled.all, :all_unless_negative, :by_result, :stored_at(2), :through_terminator)
  buffer = each(output(length, filled), both(length, filled), both(:terminated), integer(:both, 4))
  expect mistake_in([spared_by_failure(buffer), :value, integer(:both, 4)]) is none
}

test "an input can't be spared" {
  buffer = each(input(:fixed(8)), input(:terminated), integer(:input, 4))
  expect Signature.new(1, [:value, spared_by_failure(buffer)]) fails BadSignature {
    parameter: 1,
    mistake: :spared_input,
  }
}

test "an integer that holds a length or a count can't be spared" {
  (buffer, direction) = each(
    (input(:stored_at(1)), Direction.both),
    (output(:stored_at(1)), Direction.both),
    (output(:fixed(8), :stored_at(1)), Direction.both),
    (output(:fixed(8), :stored_at(1)), Direction.output),
  )
  expect Signature.new(1, [buffer, spared_by_failure(integer(direction, 4))]) fails BadSignature {
    parameter: 0,
    mistake: :spared_integer,
  }
}
