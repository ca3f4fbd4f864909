// What clients define: record types, their fields, and the chain types that link them.
import ./refusal { Refusal }

pub const max_record_types = 250
pub const max_chain_types = 250
pub const max_fields = 250
const max_text_size = 4_000

pub type Name = Text where is_name(it)

fn is_name(text: Str) -> Bool {
  1 <= text.size <= 32
    and text[0] is 'A'..='Z'
    and text.bytes.all(c => c is 'A'..='Z' | '0'..='9' | '-' | '_')
}

pub type FieldKind = number | text
pub data Field { name: Name, kind: FieldKind }

// `key` is the position of the field whose value no two records may share.
pub data RecordType { name: Name, fields: List<Field>, key: Size? }

pub data ChainType {
  name: Name,
  owner: Name,
  member: Name,
  retention: Retention,
  insertion: Insertion,
  order: Order,
}

// Whether a member may leave the chain without being erased.
pub type Retention = mandatory | optional

// Whether storing a record connects it.
pub type Insertion = automatic | manual

// Where a new member goes. `next` and `prior` are from the session's position in the chain.
pub type Order = first | last | next | prior | sorted(List<SortField>, Duplicates)
pub data SortField { name: Name, sorting: Sorting }
pub type Sorting = ascending | descending

// Where a new member goes among those that have the same sort key.
pub type Duplicates = first | last | not_allowed

// It has no control characters, so a reply is always one line.
pub type FieldText = Text
  where it.size <= max_text_size and it.bytes.all(c => c >= ' ' and c != 127)

pub type Value = number(Int) | text(FieldText)
pub data Assignment { field: Name, value: Value }

// A value in a form that can be compared with another from the same field.
pub type Comparable = (Int, Text)

pub fn Value.comparable(self) -> Comparable {
  match self {
    :number(number) => (number, "")
    :text(text) => (0, text)
  }
}

fn Value.kind(self) -> FieldKind {
  match self {
    :number(_) => :number
    :text(_) => :text
  }
}

pub fn Field.check(self, value: Value) {
  if value.kind() != @kind { fail Refusal.wrong_kind }
}

// Whether there's a value of the right kind for each field.
pub spec fn RecordType.fits(self, values: [Value]) -> Bool {
  values.size == @fields.size and every i in 0..values.size { values[i].kind() == @fields[i].kind }
}

// The values of a record that hasn't been given any.
pub fn RecordType.blank(self) -> List<Value> {
  claim @fits(result)

  @fields.map(field => match field.kind {
    :number => Value.number(0)
    :text => Value.text("")
  })
}

pub spec fn RecordType.position_of(self, name: Name) -> Int? {
  @fields.find_where(field => field.name == name)
}

// Whether each assignment is to one of these fields, and has the right kind of value.
pub spec fn RecordType.accepts(self, assignments: [Assignment]) -> Bool {
  every i in 0..assignments.size {
    @position_of(assignments[i].field) is some(at)
      and @fields[at].kind == assignments[i].value.kind()
  }
}

// Whether each field that's assigned has the last value that it's given.
pub spec fn RecordType.has_assigned(self, values: [Value], assignments: [Assignment]) -> Bool {
  every i in 0..assignments.size {
    spec name = assignments[i].field
    if every later in i + 1..assignments.size { assignments[later].field != name } {
      @position_of(name) is some(at) and values.get(at) == assignments[i].value
    }
  }
}

pub fn RecordType.field_named(self, name: Name) -> Size {
  @fields.find_where(field => field.name == name) else fail Refusal.no_such_field
}

pub fn RecordType.fields_named(self, assignments: [Assignment]) -> List<Size> {
  assignments.map(assignment => @field_named(assignment.field))
}

pub fn RecordType.assign(self, take values: List<Value>, assignments: [Assignment]) -> List<Value> {
  claim if succeeds and @fits(old values) { @fits(result) }
  claim succeeds == @accepts(assignments)
  claim if succeeds { @has_assigned(result, assignments) }

  for assignment in assignments {
    at = @field_named(assignment.field)
    @fields[at].check(assignment.value)
    values[at] = assignment.value
  }

  values
}
