// Reads a CSV file a record at a time, so that a long log's text is never all in memory.
import cli
import csv
import io

// A file that could be read, but doesn't hold what it should.
pub data BadInput { file: Text, problem: Text }

pub fn bad_input(file: cli.FileOrDash, problem: Str) -> BadInput {
  BadInput { file: file.text(), problem }
}

// Columns' names are matched whatever their capitals.
pub fn each_record<T: csv.Csv + Owned>(file: cli.FileOrDash, optional: [Str], handle: fn(T)) {
  options = csv.RecordOptions { allow_missing: optional, trim_cells: true }
  known = csv.column_names<T>()

  // `header` gets the header as it's written, and `rows` gets it in lower case, which may make two
  // names the same. That only matters if they're known.
  var header = csv.named_line_reader(',')
  var rows = csv.named_line_reader_with(csv.Options {
    header_rules: csv.HeaderRules { duplicate_names: :first },
  })

  io.reader_or_stdin(file.path()).each_line(line => {
    if header.names.is_empty() {
      if header.add_line(line) is :invalid(kind) { fail bad_row(file, header.error_line(), kind) }
      _ = rows.add_line(line.lower_ascii())
      if known.any(name => count_named(rows, name) > 1) {
        fail bad_row(file, header.line, :duplicate_column)
      }

      return
    }

    match rows.add_line(line) {
      :need_input => {}
      :invalid(kind) => fail bad_row(file, rows.error_line(), kind)
      :row => {
        record = rows.decode<T>(options) catch e {
          fail bad_input(file, "line {e.line}: {e.column}: {e.message}")
        }

        handle(record)
      }
    }
  })

  if rows.is_mid_row() {
    fail bad_input(file, "line {rows.line}: a quote is never closed")
  }

  // A row would have shown a missing column, but there may have been none.
  if header.names.is_empty() { return }
  for name in known {
    if count_named(rows, name) == 0 and not optional.has(name) {
      fail bad_input(file, "line {header.line}: {name}: there's no column with this name")
    }
  }
}

fn bad_row(file: cli.FileOrDash, line: Int, kind: csv.ErrorKind) -> BadInput {
  bad_input(file, "line {line}: {kind.message()}")
}

fn count_named(rows: csv.LineReader, name: Str) -> Int {
  rows.names.count(own => own.trim() == name)
}
