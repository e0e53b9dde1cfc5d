// Names, columns and their types, and the failure for a request that can't be met.
import bytes { Bytes }

// The request was at fault, and nothing was changed.
pub data Refused { message: Text }

pub type Kind = text | number

pub data Column { name: Text, kind: Kind }

pub Column is Bytes

// Anything outside ASCII counts as a letter, so that a column can be called `läge`.
pub fn is_name_char(c: Char) -> Bool {
  if Int(c) < 128 { return c is 'a'..='z' | 'A'..='Z' | '0'..='9' | '_' }
  not c.is_space() and not c.is_unsafe_to_print()
}

pub fn check_name(name: Str) {
  chars = name.char_list()
  if chars.is_empty() or chars[0].is_digit() or not chars.all(c => is_name_char(c)) {
    fail Refused { message: "'{name}' isn't a name: use letters, digits and _, and no digit first" }
  }
}

// Reads declarations such as `fee:number`.
pub fn parse_columns(declarations: [Text]) -> List<Column> {
  var columns = List<Column>()
  for declaration in declarations {
    (name, kind_name) = declaration.cut(':')
    kind = Kind.from_name(kind_name else "")
      else fail Refused { message: "expected NAME:text or NAME:number, not '{declaration}'" }
    check_name(name)
    if columns.any(column => column.name == name) {
      fail Refused { message: "there are two columns called {name}" }
    }

    columns.push(Column { name, kind })
  }

  columns
}
