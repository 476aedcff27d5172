// What the programmer declares about a function: which arguments are pointers, which way their
// bytes go, and how many there are. Parameters refer to each other by position, counting from 0.

pub table Direction | is_sent: Bool | is_returned: Bool {
  input             | true          | false
  output            | false         | true
  both              | true          | true
}

// How many items a buffer has room for.
pub type Length =
  | fixed(Size)
  // The value of another argument, as in `write(file, buffer, count)`.
  | argument(Size)
  // That value, which can't be negative, and one more. It keeps an item free for a terminator.
  | argument_plus_one(Size)
  // The number that another argument points to, as in `uncompress(buffer, &count, …)`.
  | stored_at(Size)
  // As many as it holds through its first terminator when the call is packed, as in `puts(text)`.
  | terminated
  // The same, or the limit if that's fewer, as in `strnlen(text, count)`.
  | terminated_within(Limit)

// The most items that a string has. One that reaches its limit needs no terminator.
pub type Limit =
  | fixed(Size)
  // The value of another argument. It counts as unsigned, so -1 is as good as no limit.
  | argument(Size)

// Whether a buffer of this length is a string, which is measured by its terminator.
internal fn Length.is_string(self) -> Bool { self is :terminated | :terminated_within(_) }

// How many of a buffer's items are copied back, counting from its start.
pub type Filled =
  | all
  // All of them, or none if the function's result is negative, as with `stat`.
  | all_unless_negative
  // As many as the function's result says, or none if that's negative, as with `read`.
  | by_result
  // As many as the number that another argument points to when the function returns.
  | stored_at(Size)
  // Those through its first terminator, whatever the result is, as with `gethostname`.
  | through_terminator

pub type ItemSize = Size where it >= 1

pub data Pointer {
  direction: Direction,
  length: Length,
  filled: Filled = :all,
  item_size: ItemSize = 1,
  // Whether a call is refused if this buffer shares a byte with any other, as `memcpy` needs.
  is_exclusive: Bool = false,
  // Whether its stored length may come back as the size that was needed, as `getsockname`'s does.
  stores_needed_size: Bool = false,
  // Whether the caller's side adds a terminator after the filled items, as `readlink`'s text needs.
  gets_terminator: Bool = false,
  // Whether a negative result leaves the caller's bytes alone, and claims nothing about them.
  is_spared: Bool = false,
}

pub type Parameter = value | pointer(Pointer)

// A declaration that has been checked. Both sides of a call need the same one.
pub type Signature { pub readonly id: u32, pub readonly parameters: List<Parameter> }
  claim are_well_declared(@parameters)

pub table Mistake     | text: Str {
  length_not_a_value  | "its length has to come from a parameter that's a value"
  length_not_sent     | "its length has to be stored in an integer that's sent"
  filled_not_returned | "its count of filled items has to be stored in an integer that's returned"
  filled_input        | "it's only input, so it can't be partly filled"
  string_not_sent     | "it's only output, so it has no terminator to be measured by"
  limit_not_input     | "only a string that's input can have a limit"
  filled_string       | "it's a string, so it has to come back whole or through its terminator"
  limit_not_a_value   | "its limit has to come from a parameter that's a value"
  filled_not_counted  | "only a buffer that's filled by a count can get a terminator"
  spared_input        | "it's only input, so a failure has nothing to spare"
  spared_integer      | "the integer that holds its length or its count can't be spared"
}

pub data BadSignature { parameter: Size, mistake: Mistake }

BadSignature is Shown {
  fn text(self) -> Text {
    "parameter {@parameter} is declared wrongly: {@mistake.text}"
  }
}

// The id is any number that tells this function from the others that the callee offers.
pub fn Signature.new(id: u32, parameters: [Parameter]) -> Signature fails BadSignature {
  claim never panics
  claim succeeds == are_well_declared(parameters)
  claim if succeeds { result.id == id and result.parameters == parameters }

  for index, parameter in parameters {
    if parameter is :pointer(pointer) and pointer.mistake(parameters) is some(mistake) {
      fail BadSignature { parameter: index, mistake }
    }
  }

  Signature { id, parameters }
}

// Returns the width in bytes of an integer that some parameter names with `:stored_at`.
internal fn Signature.width_of(self, holder: Size) -> ItemSize {
  proved require is_integer(@parameters, holder)
  claim never panics
  claim result == @item_size(holder) and result <= 8

  integer_at(@parameters, holder)?.item_size else panic("Signature.new checked each :stored_at")
}

// Whether a buffer's length is stored in an integer that comes back.
internal fn Signature.returns_length_of(self, pointer: Pointer) -> Bool {
  claim never panics
  claim result == has_length_both_ways(pointer, @parameters)

  :stored_at(holder) = pointer.length else return false
  @parameters.get(holder) is some(:pointer(integer)) and integer.direction == :both
}

fn Pointer.mistake(self, parameters: [Parameter]) -> Mistake? {
  if @length is :argument(index) | :argument_plus_one(index)
      and parameters.get(index) is not some(:value) {
    return :length_not_a_value
  }

  if @length is :stored_at(index) {
    if not (integer_at(parameters, index)?.direction.is_sent else false) { return :length_not_sent }
  }

  if @length.is_string() and not @direction.is_sent { return :string_not_sent }
  if @length is :terminated_within(_) and @direction != :input { return :limit_not_input }
  if @length is :terminated_within(:argument(index)) and parameters.get(index) is not some(:value) {
    return :limit_not_a_value
  }

  if @filled is not :all and not @direction.is_returned { return :filled_input }
  if @length.is_string() and not (@filled is :all | :through_terminator) { return :filled_string }
  if @filled is :stored_at(index) {
    if not (integer_at(parameters, index)?.direction.is_returned else false) {
      return :filled_not_returned
    }
  }

  if @gets_terminator and not (@filled is :by_result | :stored_at(_)) { return :filled_not_counted }
  if @is_spared and not @direction.is_returned { return :spared_input }
  if (@length is :stored_at(index) and is_spared_at(parameters, index))
      or (@filled is :stored_at(counter) and is_spared_at(parameters, counter)) {
    return :spared_integer
  }

  none
}

fn is_spared_at(parameters: [Parameter], index: Size) -> Bool {
  parameters.get(index) is some(:pointer(pointer)) and pointer.is_spared
}

// Returns the parameter if it points to one integer, all of which is copied.
fn integer_at(parameters: [Parameter], index: Size) -> Pointer? {
  :pointer(pointer) = try parameters.get(index) else return none
  is_one_item = pointer.length == :fixed(1) and pointer.filled == :all
  if is_one_item and pointer.item_size is 1 | 2 | 4 | 8 { pointer } else { none }
}

// The claims are written in terms of these definitions, which are never compiled.

// Returns none if the parameter is a value, or there's no such parameter.
pub spec fn pointer_at(parameters: [Parameter], index: Int) -> Pointer? {
  if parameters.get(index) is some(:pointer(pointer)) { pointer } else { none }
}

pub spec fn Signature.item_size(self, index: Int) -> Int {
  if pointer_at(@parameters, index) is some(pointer) { pointer.item_size } else { 0 }
}

pub spec fn is_integer(parameters: [Parameter], index: Int) -> Bool {
  pointer_at(parameters, index) is some(pointer)
    and pointer.length == :fixed(1)
    and pointer.filled == :all
    and pointer.item_size is 1 | 2 | 4 | 8
}

spec fn is_integer_unless(parameters: [Parameter], index: Int, direction: Direction) -> Bool {
  is_integer(parameters, index)
    and pointer_at(parameters, index) is some(pointer)
    and pointer.direction != direction
    and not pointer.is_spared
}

pub spec fn has_length_both_ways(pointer: Pointer, parameters: [Parameter]) -> Bool {
  pointer.length is :stored_at(holder)
    and pointer_at(parameters, holder) is some(integer)
    and integer.direction == :both
}

pub spec fn is_string(pointer: Pointer) -> Bool {
  pointer.length is :terminated | :terminated_within(_)
}

// A length reaches the callee, and a count of filled items comes back. An added terminator has such
// a count to go by. A failure spares neither those integers nor an input.
pub spec fn is_well_declared(pointer: Pointer, parameters: [Parameter]) -> Bool {
  has_length = match pointer.length {
    :fixed(_) => true
    :argument(index) | :argument_plus_one(index) => parameters.get(index) is some(:value)
    :stored_at(holder) => is_integer_unless(parameters, holder, :output)
    :terminated => pointer.direction != :output and pointer.filled is :all | :through_terminator
    :terminated_within(:fixed(_)) => pointer.direction == :input
    :terminated_within(:argument(index)) =>
      pointer.direction == :input and parameters.get(index) is some(:value)
  }

  has_length and not (pointer.is_spared and pointer.direction == :input) and match pointer.filled {
    :all => not pointer.gets_terminator
    :all_unless_negative | :through_terminator =>
      pointer.direction != :input and not pointer.gets_terminator
    :by_result => pointer.direction != :input
    :stored_at(holder) =>
      pointer.direction != :input and is_integer_unless(parameters, holder, :input)
  }
}

spec fn are_well_declared(parameters: [Parameter]) -> Bool {
  every parameter in parameters {
    if parameter is :pointer(pointer) { is_well_declared(pointer, parameters) }
  }
}
