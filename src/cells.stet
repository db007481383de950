// Reads the cells of a CSV file by their columns' names, and says what's wrong with one.
import csv

pub data BadFile { message: Text }

// The file has to have these columns, and may have others.
pub fn open(text: Str, columns: [Str]) -> csv.Reader {
  reader = csv.named_reader(text, ',')
  for column in columns {
    if not reader.names.has(column) { fail BadFile { message: "there's no column named {column}" } }
  }

  reader
}

pub fn cell(reader: csv.Reader, column: Str) -> Str {
  (reader.get(column) else panic("the header was checked")).trim()
}

// C's printf gives a NaN a sign.
pub fn is_missing(text: Str) -> Bool {
  text.is_empty() or ["nan", "-nan", "+nan"].any(nan => text.equals_no_case_ascii(nan))
}

pub fn reading(reader: csv.Reader, column: Str) -> F64? {
  text = cell(reader, column)
  if is_missing(text) { return none }
  number = text.to_float() else fail bad_line(reader.line, "{column} isn't a number")
  number
}

pub fn bad_line(line_number: Size, problem: Str) -> BadFile {
  BadFile { message: "line {line_number}: {problem}" }
}
