// Some of a row's values as bytes, which are the same for two rows just when their values are.
// A blank counts as a value of its own here.
import ./choice { Choice }
import ./field { Field }
import ./suitability { filled_cell, is_alike, is_same_value, number_in }

const text_start: u8 = 0xff           // UTF-8 never has this byte.
const blank_number = Int.max_value()  // No ordinal is this large.

pub fn encode(fields: [Field], row: Choice) -> List<u8> {
  claim result == encoding(fields, row)
  claim has_values(row, fields) or any field in fields { filled_cell(row, field) is none }

  var encoded = List<u8>()
  for at, field in fields {
    invariant encoded == encoding(fields[..at], row)
    invariant every done in fields[..at] {
      is_same_value(row, done, row, done) or filled_cell(row, done) is none
    }

    match field.kind {
      :number => encoded.put_be64(u64.wrap(field.ordinal(row) else blank_number))
      :text => {
        encoded.push(text_start)
        encoded.extend(field.cell(row))
      }
    }
  }

  encoded
}

pub fn has_blank(fields: [Field], row: Choice) -> Bool {
  claim result == any field in fields { filled_cell(row, field) is none }

  fields.any(field => field.cell(row).is_empty())
}

pub spec fn has_values(row: Choice, fields: [Field]) -> Bool {
  every field in fields { is_same_value(row, field, row, field) }
}

pub spec fn encoding(fields: [Field], row: Choice) -> [u8] {
  last = fields.last() else return []
  encoding(fields[..fields.size - 1], row) + piece(last, row)
}

spec fn piece(field: Field, row: Choice) -> [u8] {
  match field.kind {
    :number => u64.wrap(number_in(row, :field(field)) else blank_number).be_bytes()
    :text => [text_start] + (filled_cell(row, field) else "").bytes
  }
}

// Spelling doesn't matter, and no value runs into its neighbor.
pub proof fn same_bytes_mean_same_values(
  a: Choice,
  a_fields: [Field],
  b: Choice,
  b_fields: [Field],
) {
  require a_fields.size == b_fields.size
  require every i in 0..a_fields.size { a_fields[i].kind == b_fields[i].kind }

  claim (encoding(a_fields, a) == encoding(b_fields, b))
    == every i in 0..a_fields.size { is_alike(a, a_fields[i], b, b_fields[i]) }
  decreases a_fields.size

  if a_fields.size > 0 {
    spec last = a_fields.size - 1
    spec a_start = encoding(a_fields[..last], a)
    spec b_start = encoding(b_fields[..last], b)
    last_values_line_up(a_start, a, a_fields[last], b_start, b, b_fields[last])
    same_bytes_mean_same_values(a, a_fields[..last], b, b_fields[..last])
  }
}

proof fn last_values_line_up(
  a_start: [u8],
  a: Choice,
  a_field: Field,
  b_start: [u8],
  b: Choice,
  b_field: Field,
) {
  require a_field.kind == b_field.kind

  claim (a_start + piece(a_field, a) == b_start + piece(b_field, b))
    == (a_start == b_start and is_alike(a, a_field, b, b_field))

  if a_field.kind is :text {
    last_texts_line_up(
      a_start,
      (filled_cell(a, a_field) else "").bytes,
      b_start,
      (filled_cell(b, b_field) else "").bytes,
    )
  }
}

proof fn last_texts_line_up(a_start: [u8], a: [u8], b_start: [u8], b: [u8]) {
  require is_utf8(a), is_utf8(b)

  claim if a_start + ([text_start] + a) == b_start + ([text_start] + b) {
    a_start == b_start and a == b
  }
}
