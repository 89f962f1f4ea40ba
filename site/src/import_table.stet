// Each row of a sheet with its verdict, with those that need a look first.
import fields
import locale
import time { Date }
import extra/data_table { DataTable, FilterOption }
import ../../share/cover { days_of_grace, too_far_ahead }
import ../../share/money { Usd, dollars }
import ../../src/verdicts { JudgedRow, Refusal, Verdict, Warning }

// These are in the order that they're listed.
table Kind         | label: Str              | tone: Literal {
  refused          | "Refused"               | "danger"
  warned           | "Ready, with a warning" | "warning"
  ready            | "Ready"                 | "success"
  already_imported | "Already imported"      | "muted"
}

fn Kind.of(verdict: Verdict) -> Kind {
  match verdict {
    :refused(_) => :refused
    :ready(warnings) => if warnings.is_empty() { :ready } else { :warned }
    :already_imported(_) => :already_imported
  }
}

// `at` is its line's position. An invalid row has no home, start or premium.
data SheetRow {
  at: Int,
  number: Int,
  kind: Kind,
  name: Text,
  address: Text,
  home: Text = "",
  starts: Date? = none,
  premium: Usd? = none,
}

SheetRow is fields.Fields

fn SheetRow.new(at: Int, line: JudgedRow) -> SheetRow {
  (number, kind) = (line.row.number, Kind.of(line.verdict))
  match line.row.cells {
    :valid(entry) => SheetRow {
      at,
      number,
      kind,
      name: entry.holder.name,
      address: entry.holder.address,
      home: entry.home.label(),
      starts: entry.starts,
      premium: entry.premium,
    }
    // A cell that's too long may be megabytes.
    :invalid(name, address, _) => SheetRow {
      at,
      number,
      kind,
      name: name.first_bytes(400),
      address: address.first_bytes(800),
    }
  }
}

fn columns() -> List<data_table.Column> {
  kinds = Kind.all.map(kind => FilterOption { value: kind.name, label: kind.label })
  [
    data_table.column("number", "Row"),
    data_table.column("name", "Policyholder", cell_class: "wrap", also_shows: ["address"]),
    data_table.column("kind", "Verdict", options: kinds, cell_class: "wrap"),
    data_table.column("home", "Home"),
    data_table.column("starts", "Starts"),
    data_table.column("premium", "Premium"),
  ]
}

pub view ImportTable(lines: [JudgedRow]) {
  live rows = List.filled_by(lines.size, at => SheetRow(at, lines[at]))
  live table = data_table.table(@rows, row => "{row.number}", columns(), default_sort: "kind")

  <DataTable table={@table} label="Rows of the sheet">
    view cell(row, field) {
      match field {
        "number" => "{row.number}"
        "name" => {
          {row.name} <small class="second-line">{row.address}</small>
        }
        "kind" => {
          <span class="badge {row.kind.tone}">{row.kind.label}</span>
          if lines.get(row.at) is some(line) { <Reasons verdict={line.verdict}/> }
        }
        "home" => "{row.home}"
        "starts" => if row.starts is some(day) { "{locale.date(day)}" }
        else => if row.premium is some(premium) { "{dollars(premium)}" }
      }
    }
  </DataTable>
}

view Reasons(verdict: Verdict) {
  match verdict {
    :already_imported(number) => <small class="second-line">
      <PolicyLink number={number}/>" came from this row."
    </small>
    :refused(refusal) => <small class="second-line"><WhyRefused refusal={refusal}/></small>
    :ready(warnings) => for i, warning in warnings key i {
      <small class="second-line"><WhyWarned warning={warning}/></small>
    }
  }
}

view WhyRefused(refusal: Refusal) {
  match refusal {
    :invalid(reason) => "{reason}"
    :too_far_ahead => "{too_far_ahead}"
    :lapsed => "This cover has lapsed, since it ended over {days_of_grace} days ago."
    :no_price(no_price) => "{no_price.refusal()}"
    :insured(number) => {
      <PolicyLink number={number}/>" already insures this customer at this address."
    }
    :repeated(number) => "Row {number} has the same name and address."
  }
}

view WhyWarned(warning: Warning) {
  match warning {
    :same_address(number) => {
      <PolicyLink number={number}/>" already insures someone else at this address."
    }
    :under_half(full) => "It pays under half of that year's full price, {dollars(full)}."
    :over_double(full) => "It pays over double that year's full price, {dollars(full)}."
  }
}

view PolicyLink(number: Int) { <a href="/policies/{number}">"Policy {number}"</a> }
