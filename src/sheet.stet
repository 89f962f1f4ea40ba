// Reads a spreadsheet of existing policies, as Excel saves it.
import calls
import csv
import time { Date }
import unicode
import ../share/money { Usd }
import ../share/pricing { Home, YearBuilt }
import ../share/rates { Construction }
import ../share/sheet_format { Column, max_bytes, max_policies, too_large }
import ./matching { CustomerKey }
import ./policy { Address, Holder, HolderName, Origin }

pub type Paid = Usd where 1 <= it <= 1_000_000

// A policy as a row gives it.
pub data Entry { holder: Holder, home: Home, starts: Date, premium: Paid }

pub fn Entry.origin(self) -> Origin {
  Origin { holder: @holder.key(), home: @home, starts: @starts, premium: @premium }
}

// `number` counts the header as 1.
pub data Row { number: Int, cells: Cells }
pub type Cells = valid(Entry) | invalid(name: Text, address: Text, reason: Text)

// An invalid row has one too, so that it still stops another row for its customer.
pub fn Row.key(self) -> CustomerKey {
  match @cells {
    :valid(entry) => entry.holder.key()
    :invalid(name, address, _) => CustomerKey(name, address)
  }
}

// This is as many as Excel has. Without it, a line of commas would take 45 times its size to read.
const max_columns = 16_384

// Gives each row that isn't blank, or refuses the sheet whole.
pub fn read_rows(sheet: Str) -> List<Row> {
  if sheet.size > max_bytes { fail calls.invalid(too_large) }
  text = csv.repair(sheet, ',', csv.Leniency { trim_around_quotes: true })
  var reader = csv.reader(text, ',')
  reader.max_cells = max_columns
  while next_row(edit reader) and reader.row.all(is_blank) {}
  header = Header(reader.row)
  rows_above = reader.row_number - 1

  var rows = List<Row>()
  while next_row(edit reader) {
    if Column.all.all(column => header.cell(reader.row, column).is_empty()) { continue }
    if rows.size == max_policies {
      fail calls.invalid(
        "This sheet has over {max_policies.with_commas()} policies. Split it, and import each part."
      )
    }

    rows.push(Row { number: reader.row_number - rows_above, cells: header.cells(reader.row) })
  }

  rows
}

fn next_row(edit reader: csv.Reader) -> Bool {
  reader.next() catch e {
    fail calls.invalid("This file can't be read as a CSV. At line {e.line}, {e.kind.message()}.")
  }
}

fn is_blank(cell: Text) -> Bool { unicode.trim(cell).is_empty() }

// `places` says where each Column is, and `width` counts the other columns too.
type Header { places: List<Int>, width: Int }

fn Header.new(cells: [Text]) -> Header {
  names = cells.map(cell => unicode.trim(cell).lower_ascii())
  var places = List<Int>()
  for column in Column.all {
    places.push(
      names.find(column.name)
        else fail calls.invalid("This sheet's header has no {column.name} column.")
    )

    if names.count(name => name == column.name) > 1 {
      fail calls.invalid("This sheet's header has more than one {column.name} column.")
    }
  }

  Header { places, width: cells.size }
}

// Excel may leave out a row's last cells if they're blank.
fn cell_at(row: [Text], place: Int) -> Text { unicode.trim(row.get(place) else return "") }

fn Header.cell(self, row: [Text], column: Column) -> Text { cell_at(row, @places[Int(column)]) }

fn Header.cells(self, row: [Text]) -> Cells {
  :valid(@entry(row) catch mistake {
    return :invalid(@cell(row, :policyholder), @cell(row, :address), mistake.reason)
  })
}

fn Header.entry(self, row: [Text]) -> Entry {
  // A comma that splits a cell moves all the later ones, so these two come first.
  after_premium = cell_at(row, @places[Int(Column.premium)] + 1)
  if may_be_split(@cell(row, :premium), after_premium) { fail Mistake.split }
  if row.size > @width and not row[@width..].all(is_blank) { fail Mistake.extra_cells }

  name = HolderName.of(@cell(row, :policyholder)) else fail Mistake.policyholder
  address = Address.of(@cell(row, :address)) else fail Mistake.address
  construction = read_construction(@cell(row, :construction)) else fail Mistake.construction
  year_built = read_year(@cell(row, :year_built)) else fail Mistake.year_built
  starts = read_date(@cell(row, :starts)) else fail Mistake.starts
  premium = read_premium(@cell(row, :premium)) else fail Mistake.premium
  Entry {
    holder: Holder { name, address },
    home: Home { year_built, construction },
    starts,
    premium,
  }
}

table Mistake  | reason: Str {
  split        | "A comma may have split the premium. Write it with cents and no comma, as 1500.00."
  extra_cells  | "This row has more cells than the header. A cell with a comma needs quotation marks."
  policyholder | "The policyholder needs a name of up to 100 characters."
  address      | "The home needs an address of up to 200 characters."
  construction | "The construction isn't one that the screens name."
  year_built   | "The year built has to be a year of four digits."
  starts       | "The start has to be a real date, as 2026-03-16 or 3/16/2026."
  premium      | "The premium has to be from $1 to $1,000,000, with at most two decimals, as 1500 or $1,500.00."
}

fn read_construction(cell: Str) -> Construction? {
  Construction.all.first_where(kind => kind.label.equals_no_case_ascii(cell))
}

fn read_year(cell: Str) -> YearBuilt? { YearBuilt.of(try digits(cell, 4, 4)) }

fn read_date(cell: Str) -> Date? {
  [month, day, year] = cell.split('/').list() else return Date.parse(cell)
  Date.of(try digits(year, 4, 4), try digits(month, 1, 2), try digits(day, 1, 2))
}

fn read_premium(cell: Str) -> Paid? {
  amount = cell.strip_prefix("$") else cell
  (whole, fraction) = amount.cut('.')
  if not is_whole_amount(whole) or digits(fraction else "0", 1, 2) is none { return none }
  Paid.of(try Usd.read(amount.replace(",", "")))
}

// An unquoted $1,500 arrives as the cells $1 and 500.
fn may_be_split(premium: Str, next: Str) -> Bool {
  (whole, fraction) = next.cut('.')
  digits(premium.strip_prefix("$") else premium, 1, 2) is not none
    and digits(whole, 3, 3) is not none
    and digits(fraction else "0", 1, 2) is not none
}

// A comma anywhere but between thousands may be a decimal mark, as in 1,00 or 0,125.
fn is_whole_amount(text: Str) -> Bool {
  (first, some(rest)) = text.cut(',') else return text.bytes.parse_digits(10) is not none
  if digits(first, 1, 3) is none or first.starts_with("0") { return false }
  for group in rest.split(',') {
    if digits(group, 3, 3) is none { return false }
  }

  true
}

fn digits(text: Str, fewest: Int, most: Int) -> Int? {
  if fewest <= text.size <= most { text.bytes.parse_digits(10) } else { none }
}
