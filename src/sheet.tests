import ../share/cover { day }
import ../share/money { dollars }
import ../share/pricing { home }

const header = "policyholder,address,construction,year_built,starts,premium"

// The ticket's sheet.
pub const sheet_a = """
  policyholder,address,construction,year_built,starts,premium
  Holder One,"12 Elm St, Dover",Masonry,2010,2026-03-16,1000
  Holder Two,9 Oak St,MASONRY,2010,3/16/2026,"$1,500.00"
  Holder Three,4 Ash St,masonry,2010,2026-03-16,1200.0
  """

pub fn sheet_of(lines: [Text]) -> Text { "{header}\n{lines.join("\n")}\n" }

// By default, this is an address of the customer's own.
pub fn line(
  name: Str,
  address: Str? = none,
  construction: Str = "Masonry",
  built: Int = 2010,
  starts: Str = "2026-03-16",
  premium: Str = "1000",
) -> Text {
  place: Text = if address is some(given) { given } else { "{name} House" }
  "{name},{place},{construction},{built},{starts},{premium}"
}

fn entry(name: HolderName, address: Address, premium: Paid) -> Cells {
  holder = Holder { name, address }
  :valid(Entry { holder, home: home(2010, :masonry), starts: day("2026-03-16"), premium })
}

test "a sheet's rows are read with their numbers" {
  expect read_rows(sheet_a) == [
    Row { number: 2, cells: entry("Holder One", "12 Elm St, Dover", 1000) },
    Row { number: 3, cells: entry("Holder Two", "9 Oak St", 1500) },
    Row { number: 4, cells: entry("Holder Three", "4 Ash St", 1200) },
  ]
  expect read_rows(header).is_empty()
}

test "other columns, blank rows and spaces around cells are ignored" {
  lines = [
    "\u{feff},,",
    " PREMIUM ,Notes,Starts,Year_Built,Notes,construction,address,policyholder,",
    ` $1000 ,"Two{br}lines",2026-03-16,2010,, masonry , "1 Elm St, Dover" ,Iris`,
    "",
    ", ,,,,,,,",
    ",Only a note,,,,,,,",
    "1000,,03/16/2026,\t2010,,Masonry,2 Elm St,\u{a0}Renée ,,,",
  ]

  line_end = each("\n", "\r\n", "\r")
  expect read_rows(lines.join(line_end).replace(`{br}`, "\n")) == [
    Row { number: 2, cells: entry("Iris", "1 Elm St, Dover", 1000) },
    Row { number: 6, cells: entry("Renée", "2 Elm St", 1000) },
  ]
}

test "a sheet that's unreadable, or lacks or repeats a column, is refused whole" {
  (text, reason) = each<(Text, Str)>(
    ("", "This sheet's header has no policyholder column."),
    (sheet_a.replace(",premium", ",price"), "This sheet's header has no premium column."),
    ("{header}, Starts", "This sheet's header has more than one starts column."),
    (
      sheet_of([line("Iris"), line("\"Jon", "2 Elm St"), line("Kim")]),
      "This file can't be read as a CSV. At line 3, a quote isn't closed.",
    ),
  )
  expect read_rows(text) fails e and e.message == reason
}

test "a sheet has at most 10,000 policies and 5 MB" {
  full = sheet_of(List.filled_by(10_000, i => line("Holder {i}"))) + ",,,,,\n"
  expect read_rows(full).size == 10_000
  expect read_rows(full + "One more") fails e and e.message.contains("over 10,000 policies")

  largest = "{header},".pad_end(5_000_000, fill: 'x')
  expect read_rows(largest).is_empty()
  expect read_rows(largest + "x") fails e and e.message.contains("over 5 MB")
  expect read_rows(header + ",".repeat(max_columns)) fails e and e.message.contains("can't be read")
}

test "a row with an invalid cell says which" {
  (text, mistake) = each<(Text, Mistake)>(
    (line(""), :policyholder),
    (line("é".repeat(101), "1 Elm St"), :policyholder),
    (line("Iris", ""), :address),
    (line("Iris", "é".repeat(201)), :address),
    ("Iris,1 Elm St", :construction),
    (line("Iris", construction: "wood_frame"), :construction),
    (line("Iris", built: 999), :year_built),
    (line("Iris", built: 20100), :year_built),
    (line("Iris", starts: "2/30/2026"), :starts),
    (line("Iris", premium: ""), :premium),
    (line("Iris", premium: "$1,500.00"), :extra_cells),
  )
  expect read_rows(sheet_of([text]))[0].cells is :invalid(_, _, reason) and reason == mistake.reason
}

test "a premium is from $1 to $1,000,000, with commas only between thousands" {
  expect ["1", "$1.5", "999.99", "01000", "$1,000,000.00"].map(cell => read_premium(cell))
    == [1, 1.50, 999.99, 1000, 1_000_000]
  wrong = [
    "0", "0.99", "1000000.01", "1000.005", "1000.000", "1000.", ".50", "$", "$$5", "5$", "-5", "+5",
    "(5)", "1e3", "1,00", "0,125", ",100", "1000,000", "1,000,", "1,000.0,", "1 000", "1.000,50",
    "92233720368547759",
  ]
  expect wrong.filter(cell => read_premium(cell) is not none).is_empty()
}

test "a date is year first with hyphens, or month first with slashes" {
  expect read_date(each("2026-03-04", "3/4/2026", "03/04/2026")) == day("2026-03-04")
  wrong = [
    "2026-3-4", "2026/03/04", "3/4/26", "16/3/2026", "2/29/2027", "3-4-2026", "3/4/2026 0:00",
    "+3/4/2026", "3/4/2026/1", "46097",
  ]
  expect wrong.filter(cell => read_date(cell) is not none).is_empty()
}

// A cell's own spaces are dropped, and the rest of its text has to survive the quoting.
test "any policies read back as they were written" (entries: List<Entry>, is_american: Bool) {
  var writer = csv.Writer.for_programs(',')
  writer.write_row(Column.all.map(column => "{column.name}"))
  for Entry { holder, home, starts, premium } in entries {
    date: Text = if is_american {
      "{starts.month}/{starts.day}/{starts.year.zero_pad(4)}"
    } else {
      "{starts}"
    }

    amount: Text = if is_american { dollars(premium) } else { "{premium}" }
    writer.write_row([
      holder.name,
      holder.address,
      home.construction.label,
      "{home.year_built}",
      date,
      amount,
    ])
  }

  rows = read_rows(writer.take_text())
  expect rows.size == entries.size
  for i, written in entries {
    name = HolderName.of(unicode.trim(written.holder.name)) else continue
    address = Address.of(unicode.trim(written.holder.address)) else continue
    expect rows[i].number == i + 2
    expect rows[i].cells == :valid(Entry { ..written, holder: Holder { name, address } })
  }
}
