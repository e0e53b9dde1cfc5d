// Finds choices by their origins, in one read of a file that's in table order.
import ./choice { Choice }
import ./row_file { Reader, RowFile }

pub type Finder {
  pub readonly reader: Reader<Choice>,
  pub readonly next: Choice?,  // The first row that hasn't been passed over.
}

pub fn Finder.new(file: RowFile<Choice>) -> Finder {
  var reader = file.reader()
  next = reader.next()
  Finder { reader, next }
}

// It never goes back, so the origins have to be asked for in table order too.
pub fn Finder.find(edit self, origin: (Int, Int)) -> Choice? {
  while @next is some(row) and row.origin < origin { @next = @reader.next() }
  if @next?.origin != origin { return none }
  replace(edit @next, @reader.next())
}

// Whatever it finds next is a row of this file.
pub spec fn Finder.is_in(self, file: RowFile<Choice>) -> Bool {
  @reader.extent == file.extent and if @next is some(row) { was_read(row, file) } else { true }
}

pub spec fn was_read(row: Choice, file: RowFile<Choice>) -> Bool {
  any Reader<Choice>.next(reader) returned some(found) {
    reader.extent == file.extent and found == row
  }
}
