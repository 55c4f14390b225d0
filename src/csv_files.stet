// Reads a CSV file a record at a time, so that a long log's text is never all in memory.
import cli
import csv
import io

// A file that could be read, but doesn't hold what it should.
pub data BadInput { file: Text, problem: Text }

pub fn bad_input(file: cli.FileOrDash, problem: Str) -> BadInput {
  BadInput { file: file.text(), problem }
}

pub fn each_record<T: csv.Csv + Owned>(file: cli.FileOrDash, optional: [Str], handle: fn(T)) {
  options = csv.RecordOptions { allow_missing: optional, trim_cells: true }
  var rows = csv.named_line_reader(',')
  io.reader_or_stdin(file.path()).each_line(line => {
    match rows.add_line(line) {
      :need_input => {}
      :invalid(kind) => fail bad_input(file, "line {rows.error_line()}: {kind.message()}")
      :row => {
        record = rows.decode<T>(options) catch e {
          fail bad_input(file, "line {e.line}: {e.column}: {e.message}")
        }

        handle(record)
      }
    }
  })

  if rows.is_mid_row() {
    fail bad_input(file, "line {rows.line}: a quote is never closed")
  }
}
