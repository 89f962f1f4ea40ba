import ../share/cover { day }
import ../share/money { dollars }
import ../share/pricing { home }

const header = "policyholder,address,construction,year_built,starts,premium"

// These are one kind of home from one day, written in different ways.
pub const sheet_of_three = """
  policyholder,address,construction,year_built,starts,premium
  Holder One,"12 Elm St, Dover",Masonry,2010,2026-03-16,1000
  Holder Two,9 Oak St,MASONRY,2010,3/16/2026,"$1,500.00"
  Holder Three,4 Ash St,masonry,2010,2026-03-16,1200.0
  """

pub fn sheet_of(lines: [Text]) -> Text { "{header}\n{lines.join("\n")}\n" }

// By default, this is an address of the customer's own.
pub fn line(
  name: Str,
  address: Str? = none,
  construction: Str = "Masonry",
  built: Int = 2010,
  starts: Str = "2026-03-16",
  premium: Str = "1000",
) -> Text {
  place: Text = if address is some(given) { given } else { "{name} House" }
  "{name},{place},{construction},{built},{starts},{premium}"
}

// Each customer is named for their row. On 2027-03-01, only Two and Four can be imported.
pub fn sheet_with_mistakes() -> Text {
  sheet_of([
    line("Two", starts: "2026-01-30"),
    line("Three", starts: "2026-01-29"),
    line("Four", starts: "2027-04-30"),
    line("Five", starts: "2027-05-01"),
    ",,,,,",
    line("Seven", construction: "Log"),
    line("Eight", built: 1925),
    line("Nine", construction: "Straw"),
    line("Ten", starts: "2/30/2026"),
    line("", "11 Elm St"),
    line("Twelve", premium: "0"),
    line("Thirteen", premium: "1000.005"),
    line("Fourteen", premium: `"1,00"`),
  ])
}

fn entry(name: HolderName, address: Address, premium: Paid) -> Cells {
  holder = Holder { name, address }
  :valid(Entry { holder, home: home(2010, :masonry), starts: day("2026-03-16"), premium })
}

test "a sheet's rows are read with their numbers" {
  expect read_rows(sheet_of_three) == [
    Row { number: 2, cells: entry("Holder One", "12 Elm St, Dover", 1000) },
    Row { number: 3, cells: entry("Holder Two", "9 Oak St", 1500) },
    Row { number: 4, cells: entry("Holder Three", "4 Ash St", 1200) },
  ]
  expect read_rows(header).is_empty()
}

test "other columns, blank rows and spaces around cells are ignored" {
  lines = [
    "\u{feff},,",
    " PREMIUM ,Notes,Starts,Year_Built,Notes,construction,address,policyholder,",
    ` $1000 ,"Two{br}lines",2026-03-16,2010,, masonry , "1 Elm St, Dover" ,Iris`,
    "",
    ", ,,,,,,,",
    ",Only a note,,,,,,,",
    "1000,,03/16/2026,\t2010,,Masonry,2 Elm St,\u{a0}Renée ,,,",
  ]

  line_end = each("\n", "\r\n", "\r")
  expect read_rows(lines.join(line_end).replace(`{br}`, "\n")) == [
    Row { number: 2, cells: entry("Iris", "1 Elm St, Dover", 1000) },
    Row { number: 6, cells: entry("Renée", "2 Elm St", 1000) },
  ]
}

test "a sheet that's unreadable, or lacks or repeats a column, is refused whole" {
  (text, reason) = each<(Text, Str)>(
    ("", "This sheet's header has no policyholder column."),
    (sheet_of_three.replace(",premium", ",price"), "This sheet's header has no premium column."),
    ("{header}, Starts", "This sheet's header has more than one starts column."),
    (
      sheet_of([line("Iris"), line("\"Jon", "2 Elm St"), line("Kim")]),
      "This file can't be read as a CSV. At line 3, a quote isn't closed.",
    ),
  )
  expect read_rows(text) fails e and e.message == reason
}

test "a sheet has at most 10,000 policies and 5 MB" {
  full = sheet_of(List.filled_by(10_000, i => line("Holder {i}"))) + ",,,,,\n"
  expect read_rows(full).size == 10_000
  expect read_rows(full + "One more") fails e and e.message.contains("over 10,000 policies")

  largest = "{header},".pad_end(5_000_000, fill: 'x')
  expect read_rows(largest).is_empty()
  expect read_rows(largest + "x") fails e and e.message.contains("over 5 MB")
  expect read_rows(header + ",".repeat(max_columns)) fails e and e.message.contains("can't be read")
}

test "a row with an invalid cell says which" {
  (text, mistake) = each<(Text, Mistake)>(
    (line(""), :policyholder),
    (line("é".repeat(101), "1 Elm St"), :policyholder),
    (line("Iris", ""), :address),
    (line("Iris", "é".repeat(201)), :address),
    ("Iris,1 Elm St", :construction),
    (line("Iris", construction: "wood_frame"), :construction),
    (line("Iris", built: 999), :year_built),
    (line("Iris", built: 20100), :year_built),
    (line("Iris", starts: "2/30/2026"), :starts),
    (line("Iris", premium: ""), :premium),
    (line("Iris", premium: "$1,500.00"), :split),
    (line("Iris", premium: "$150,000.00"), :extra_cells),
  )
  expect read_rows(sheet_of([text]))[0].cells is :invalid(_, _, reason) and reason == mistake.reason
}

test "a premium is from $1 to $1,000,000, with commas only between thousands" {
  expect ["1", "$1.5", "999.99", "01000", "$1,000,000.00"].map(cell => read_premium(cell))
    == [1, 1.50, 999.99, 1000, 1_000_000]
  wrong = [
    "0", "0.99", "1000000.01", "1000.005", "1000.000", "1000.", ".50", "$", "$$5", "5$", "-5", "+5",
    "(5)", "1e3", "1,00", "0,125", ",100", "1000,000", "1,000,", "1,000.0,", "1 000", "1.000,50",
    "92233720368547759",
  ]
  expect wrong.filter(cell => read_premium(cell) is not none).is_empty()
}

test "a date is year first with hyphens, or month first with slashes" {
  expect read_date(each("2026-03-04", "3/4/2026", "03/04/2026")) == day("2026-03-04")
  wrong = [
    "2026-3-4", "2026/03/04", "3/4/26", "16/3/2026", "2/29/2027", "3-4-2026", "3/4/2026 0:00",
    "+3/4/2026", "3/4/2026/1", "46097",
  ]
  expect wrong.filter(cell => read_date(cell) is not none).is_empty()
}

// A cell's own spaces are dropped, and the rest of its text has to survive the quoting.
test "any policies read back as they were written" (entries: List<Entry>, is_american: Bool) {
  var writer = csv.Writer.for_programs(',')
  writer.write_row(Column.all.map(column => "{column.name}"))
  for Entry { holder, home, starts, premium } in entries {
    date: Text = if is_american {
      "{starts.month}/{starts.day}/{starts.year.zero_pad(4)}"
    } else {
      "{starts}"
    }

    amount: Text = if is_american { dollars(premium) } else { "{premium}" }
    writer.write_row([
      holder.name,
      holder.address,
      home.construction.label,
      "{home.year_built}",
      date,
      amount,
    ])
  }

  rows = read_rows(writer.take_text())
  expect rows.size == entries.size
  for i, written in entries {
    name = HolderName.of(unicode.trim(written.holder.name)) else continue
    address = Address.of(unicode.trim(written.holder.address)) else continue
    expect rows[i].number == i + 2
    expect rows[i].cells == :valid(Entry { ..written, holder: Holder { name, address } })
  }
}

// README.md gives the premiums from $100,000 as a limit of the rule.
type UnderTheLimit = Paid where it < 100_000
type Few = Int where 0 <= it <= 5

// How someone might write a premium by hand, with a thousands comma and no quotation marks.
data Style { has_sign: Bool, has_cents: Bool, after_comma: Few }

test "a premium that's written with no quotation marks is read in full or refused, in any column" (
  premium: UnderTheLimit,
  style: Style,
  cells_after: Few,
  spare_columns: Few,
  blanks: Few,
) {
  var written = dollars(premium).replace(",", ",".pad_end(1 + style.after_comma))
  if not style.has_sign { written = written.replace("$", "") }
  if not style.has_cents { written = written.replace(".00", "") }

  // The premium is moved up the row, and the spare columns come just after it.
  var names = header.split(',').map(name => "{name}")
  var cells = line("Iris").split(',').map(it => "{it}")
  (_, _, at) = (names.pop(), cells.pop(), 5 - cells_after)
  names.insert(at, "premium" + ",notes".repeat(spare_columns))
  cells.insert(at, written + ",".repeat(blanks))

  read = read_rows("{names.join(",")}\n{cells.join(",")}\n")[0].cells
  expect read is :invalid(_, _, _) or read == entry("Iris", "Iris House", premium)
  if premium < 1000 and blanks == spare_columns { expect read is :valid(_) }
}

test "a premium is taken to be split just if it's one or two digits, and the next cell is three" {
  short = ["5", "$5", "95", " $95 ", `"95"`, "05"]
  other = ["950", "$950", "095", "9.5", "95.00", "1500", `"1,500"`]
  thousands = ["204", " 000 ", "204.5", "204.50", `"204"`]
  notes = ["", "20", "2040", "204.", "204.505", "20.4", "$204", "-204", "204 Main St", ",204"]
  for premium in short[..] + other[..] {
    for next in thousands[..] + notes[..] {
      cells = read_rows("{header},notes,more\n{line("Iris", premium: "{premium},{next}")}")[0].cells
      expect (cells is :invalid(_, _, _)) == (short.has(premium) and thousands.has(next))
    }
  }
}
