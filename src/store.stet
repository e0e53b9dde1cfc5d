// The tables in a database's folder.
//
// Each table's rows are in a numbered file, and the catalog says which file and how much of it. A
// change writes and syncs its rows first, and takes effect when the catalog is replaced. Changes
// take turns by a lock on the folder. Readers need none, since committed rows are never overwritten
// and a file's number is never used twice.
//
// A command opens the folder once, and reaches every file through it. So it stays in one database,
// even if the path comes to name another.
import bytes { Bytes }
import file_trees
import io
import ./record_file
import ./row_file { Damaged, Extent, RowFile, Writer }
import ./schema { Column, Refused }

pub data Table { name: Text, columns: List<Column>, file_number: Int, extent: Extent }

// Cells are kept as they were written, and a blank one is unknown.
pub data Row { cells: List<Text> }

pub Row is Bytes

data Catalog { tables: List<Table> = [], next_file_number: Int = 1 }

Catalog is Bytes

fn Catalog.position(self, name: Str) -> Int {
  @tables.find_where(each => each.name == name)
    else fail Refused { message: "there's no table called {name}" }
}

fn Catalog.take_file_number(edit self) -> Int {
  @next_file_number += 1
  @next_file_number - 1
}

fn file_name(file_number: Int) -> Text { "{file_number}.rows" }

fn no_database() -> Refused { Refused { message: "there's no database in that folder" } }

pub fn open(path: Path) -> io.Folder {
  io.Folder.open_to_edit(path) catch io.Error { reason: :missing, .. } { fail no_database() }
}

fn read_catalog(folder: io.Folder) -> Catalog {
  record_file.load<Catalog>(folder, "catalog") else fail no_database()
}

pub fn tables(folder: io.Folder) -> List<Table> { read_catalog(folder).tables }

// Returns these tables as they were at one moment. Later changes don't affect the open files.
pub fn open_tables(folder: io.Folder, names: [Text]) -> (List<Table>, List<RowFile<Row>>) {
  claim if succeeds {
    any read_catalog returned seen {
      every each in result.0 { seen.tables.has(each) }
    }
  }

  claim if succeeds {
    result.0.size == names.size and result.1.size == names.size and every i, name in names {
      result.0[i].name == name and result.1[i].extent == result.0[i].extent
    }
  }

  loop {
    catalog = read_catalog(folder)
    found = names.map(name => catalog.tables[catalog.position(name)])
    files = found.map(
      each => row_file.open<Row>(folder, file_name(each.file_number), each.extent)
    ) catch e {
      // A change may have replaced or dropped a table since the catalog was read.
      if e.reason is :missing and read_catalog(folder) != catalog { continue }
      fail e
    }

    return (found, files)
  }
}

// Makes the database too, if the folder is missing or empty.
pub fn create_table(path: Path, name: Str, columns: [Column]) {
  claim before record_file.save(saved_in, _, _) { are_rows_durable(saved_in) }

  schema.check_name(name)
  io.make_folders(path)
  folder = open(path)
  change(folder, may_be_new: true, (edit catalog) => {
    if catalog.tables.any(each => each.name == name) {
      fail Refused { message: "there's already a table called {name}" }
    }

    file_number = catalog.take_file_number()
    rows = row_file.start<Row>(folder, file_name(file_number)).finish()
    rows.sync()
    catalog.tables.push(Table { name, columns, file_number, extent: rows.extent })
  })
}

pub fn drop_table(folder: io.Folder, name: Str) {
  change(folder, may_be_new: false, (edit catalog) => {
    catalog.tables.remove(catalog.position(name))
  })
}

// Adds the rows that `fill` writes, after the table's rows or in place of them.
pub fn load<E>(
  folder: io.Folder,
  name: Str,
  replaces: Bool,
  fill: fn([Column], edit Writer<Row>) fails E,
) {
  claim before record_file.save { are_rows_durable(folder) } except [fill]

  change(folder, may_be_new: false, (edit catalog) => {
    position = catalog.position(name)
    if replaces {
      catalog.tables[position].file_number = catalog.take_file_number()
    }

    edit target = catalog.tables[position]
    var writer = if replaces {
      row_file.start<Row>(folder, file_name(target.file_number))
    } else {
      reopen(folder, target)
    }

    fill(target.columns, edit writer) catch e {
      writer.abandon()
      fail e
    }

    rows = writer.finish()
    rows.sync()
    target.extent = rows.extent
  })
}

fn reopen(folder: io.Folder, stored: Table) -> Writer<Row> {
  name = file_name(stored.file_number)

  // What's added to a damaged file could never be read.
  row_file.verify(folder, name, stored.extent)
  row_file.extend<Row>(folder, name, stored.extent)
}

// The rows that have been written, and the name of their file, would survive a power cut.
spec fn are_rows_durable(folder: io.Folder) -> Bool {
  Writer.finish returned _
    and after Writer.finish returned _ {
      io.File.sync returned _ and io.Folder.sync(folder, "") returned _
    }
}

// Frees the space that interrupted changes have left. A damaged table is reported at the end.
pub fn tidy(folder: io.Folder) {
  _lock = take_turn(folder)
  catalog = read_catalog(folder)
  remove_unused_files(folder, catalog)
  remove_temps(folder)

  var damage = List<Damaged>()
  for each in catalog.tables {
    row_file.trim(folder, file_name(each.file_number), each.extent) catch Damaged(e) {
      damage.push(e)
    }
  }

  if damage.first() is some(first) { fail first }
}

// Only a change saves files here, so under the folder's lock no save is still going on.
fn remove_temps(folder: io.Folder) {
  for entry in folder.list() {
    is_temp = file_trees.is_unfinished(entry.name) or row_file.is_scratch(entry)
    if is_temp and entry.stat.kind is :file { folder.remove(entry.name, durable: false) }
  }
}

// Fails if the database is deleted in the meantime.
fn take_turn(folder: io.Folder) -> io.Lock {
  was_database = folder.exists("catalog")
  lock = folder.lock()
  if was_database and not folder.exists("catalog") { fail folder.error("catalog", :missing) }
  lock
}

// Every change to the tables goes through here.
fn change<E>(folder: io.Folder, may_be_new: Bool, apply: fn(edit Catalog) fails E) {
  _lock = take_turn(folder)
  seen = folder.stat("catalog")
  is_new = may_be_new and seen is none
  if is_new and not is_unused(folder) {
    fail Refused { message: "a new database needs an empty folder" }
  }

  var catalog = if is_new { Catalog {} } else { read_catalog(folder) }
  remove_unused_files(folder, catalog)  // The last change may have been interrupted.

  apply(edit catalog)
  folder.sync()  // A new file's name has to be durable before the catalog refers to it.

  // Whoever moves another database's files in here takes no lock.
  if folder.stat("catalog") != seen { fail folder.error("catalog", :changed) }
  record_file.save(folder, "catalog", catalog)
  remove_unused_files(folder, catalog)
}

// The folder has nothing but what an interrupted first `create_table` may have left.
fn is_unused(folder: io.Folder) -> Bool {
  folder.list().all(entry => {
    file_trees.is_unfinished(entry.name) or (entry.name == file_name(1) and entry.stat.size == 0)
  })
}

fn remove_unused_files(folder: io.Folder, catalog: Catalog) {
  claim before io.Folder.remove { io.Folder.sync(folder, "") returned _ }

  for name in folder.list_names() {
    file_number = name.strip_suffix(".rows")?.parse_digits(10) else continue
    is_ours = name == file_name(file_number) and 1 <= file_number <= catalog.next_file_number
    if is_ours and not catalog.tables.any(each => each.file_number == file_number) {
      folder.sync()  // Otherwise a power cut could bring back a catalog that needs the file.
      folder.remove(name)
    }
  }
}
