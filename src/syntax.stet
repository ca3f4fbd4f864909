// The words of a command: names, and values, which are read and written the same way.
import ./refusal { Refusal }
import ./schema { Name, Value }

// Splits a line at spaces and tabs, and puts it in upper case, except between double quotes.
pub fn split_words(line: [u8]) -> List<Text> {
  var words = List<Text>(), word = List<u8>(), is_quoted = false
  for byte in concat([line, " "]) {
    if byte == '"' { is_quoted = not is_quoted }
    if is_quoted {
      word.push(byte)
    } else if byte is not ' ' | '\t' {
      word.push(byte.upper_ascii())
    } else if not word.is_empty() {
      words.push(replace(edit word, []).into_text() else fail Refusal.syntax)
    }
  }

  if is_quoted { fail Refusal.syntax }
  words
}

pub fn parse_name(word: Str) -> Name { Name.of(word) else fail Refusal.bad_name }

// A text is in double quotes, and as in COBOL, a quote inside it is written twice.
pub fn parse_value(word: Str) -> Value {
  opened = word.strip_prefix("\"") else return :number(word.to_int() else fail Refusal.bad_value)
  inside = opened.strip_suffix("\"") else fail Refusal.bad_value
  if inside.replace("\"\"", "").has('"') { fail Refusal.bad_value }
  :text(schema.FieldText.of(inside.replace("\"\"", "\"")) else fail Refusal.bad_value)
}

pub fn value_text(value: Value) -> Text {
  match value {
    :number(number) => "{number}"
    :text(text) => "\"{text.replace("\"", "\"\"")}\""
  }
}
