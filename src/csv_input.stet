// Reads a table's rows from CSV, one at a time, and checks them against its columns.
import csv
import io
import streams
import system
import ./number
import ./schema { Column, Refused }
import ./store { Row }

// The first line has to name each column once, in any order.
pub fn each_row<E>(edit input: io.Reader, columns: [Column], visit: fn(Row) fails E) {
  var lines = streams.LineReader.new(system.no_limit), reader = csv.line_reader(',')
  reader.max_row_bytes = system.no_limit
  var positions: List<Int>? = none
  loop {
    has_line = lines.next(() => input.next()) catch streams.LineTooLong(_) {
      panic("no limit is set")
    }

    match if has_line { reader.add_line(lines.line_with_ending()) } else { reader.end() } {
      :need_input => {}
      :invalid(problem) => fail Refused {
        message: "line {reader.error_line()}: {problem.message()}",
      }
      :row => if positions is some(found) {
        visit(checked_row(reader.row, reader.line, columns, found))
      } else {
        positions = header_positions(reader.row, columns)
      }
    }

    if not has_line { break }
  }

  if positions is none { fail wrong_header(columns) }
}

fn wrong_header(columns: [Column]) -> Refused {
  names = columns.map(column => column.name).join(",")
  Refused { message: "the first line has to name the table's columns, in any order: {names}" }
}

fn header_positions(header: [Text], columns: [Column]) -> List<Int> {
  if header.size != columns.size { fail wrong_header(columns) }
  columns.map(column => header.find(column.name) else fail wrong_header(columns))
}

fn checked_row(cells: [Text], line: Int, columns: [Column], positions: [Int]) -> Row {
  if cells.size != columns.size {
    expected = columns.size.with_noun("cell", "cells")
    fail Refused { message: "line {line}: expected {expected}, but found {cells.size}" }
  }

  row = Row { cells: positions.map(position => cells[position]) }
  for i, column in columns {
    cell = row.cells[i]
    if column.kind is :number and not cell.is_empty() and number.ordinal(cell) is none {
      fail Refused {
        message: "line {line}: {column.name} has to be {number.description}, not '{cell}'",
      }
    }
  }

  row
}
