// What clients define: record types and their fields.

pub const max_record_types = 250
pub const max_fields = 250

pub type Name = Text where is_name(it)

fn is_name(text: Str) -> Bool {
  1 <= text.size <= 32
    and text[0] is 'A'..='Z'
    and text.bytes.all(c => c is 'A'..='Z' | '0'..='9' | '-' | '_')
}

pub type FieldKind = number | text
pub data Field { name: Name, kind: FieldKind }
pub data RecordType { name: Name, fields: List<Field> }
