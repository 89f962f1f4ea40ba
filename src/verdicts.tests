// A scene starts on 2027-03-01.
import server/scenarios { TestClient }
import ../share/money { Usd }
import ../share/rates { rates_for_imports, two_band_rates }
import ./imports
import ./main { play }
import ./office { cancel_policy, due_soon, insure, office_with, verdicts_on }
import ./people { actuary }
import ./policies
import ./sheet { line, sheet_of, sheet_of_three, sheet_with_mistakes }

test "a preview needs a book, and saves nothing" with scenarios {
  play(() => {
    expect verdicts_on(actuary(), sheet_of_three) fails e
      and e.message == "No rate book has been published yet."

    (ada, ann) = office_with(rates_for_imports())
    expect verdicts_on(ada, sheet_of_three) == [:ready([]), :ready([]), :ready([])]
    expect ann.send(Server.policies.list()).is_empty()
  })
}

test "a row is refused if it's invalid, out of time or has no price" with scenarios {
  play(() => {
    (ada, _) = office_with(rates_for_imports())
    lines = ada.send(Server.imports.preview(sheet_with_mistakes())).lines
    expect lines[..6].map(it => (it.row.number, it.verdict)) == [
      (2, :ready([])),
      (3, :refused(:lapsed)),
      (4, :ready([])),
      (5, :refused(:too_far_ahead)),
      (7, :refused(:no_price(:construction(:log)))),
      (8, :refused(:no_price(:age(101)))),
    ]
    expect lines.size == 12 and lines[6..].all(it => it.verdict is :refused(:invalid(_)))

    odd_years = sheet_of([
      line("Iris", starts: "0000-01-01"),
      line("Jon", starts: "12/31/9999"),
      line("Kim", built: 2027),
    ])
    expect verdicts_on(ada, odd_years)
      == [:refused(:lapsed), :refused(:too_far_ahead), :refused(:no_price(:not_built_yet))]
  })
}

test "a row that matches an active policy is refused, and one at its address is warned of"
    with scenarios {
  play(() => {
    (ada, ann) = office_with(rates_for_imports())
    _ = insure(ann, "Holder One", address: "12 Elm St", starts: due_soon)
    text = sheet_of([line("HOLDER ONE", "12 elm st."), line("Holder Two", "12 Elm St")])
    expect verdicts_on(ada, text) == [:refused(:insured(1001)), :ready([:same_address(1001)])]

    _ = insure(ann, "Holder Three", address: "12 Elm St", starts: due_soon)
    cancel_policy(ann, 1001)
    expect verdicts_on(ada, text) == [:ready([:same_address(1002)]), :ready([:same_address(1002)])]
    cancel_policy(ann, 1002)
    expect verdicts_on(ada, text) == [:ready([]), :ready([])]
  })
}

test "rows that match each other are all refused, even if one is invalid" with scenarios {
  play(() => {
    text = sheet_of([
      line("Holder Three", "4 Ash St"),
      line("Holder Four", "4 Ash St"),
      line("holder three", "4 Ash St.", premium: "1100"),
      line("Holder Three", "4 Ash St"),
      line("Iris"),
      line("Iris", construction: "Straw"),
    ])
    expect verdicts_on(office_with(rates_for_imports()).0, text)[..5] == [
      :refused(:repeated(4)),
      :ready([]),
      :refused(:repeated(2)),
      :refused(:repeated(2)),
      :refused(:repeated(7)),
    ]
  })
}

test "a premium under half or over double that year's full price is warned of" with scenarios {
  play(() => {
    lines =
      ["599.99", "600", "2400", "2400.01"].map(premium => line("At {premium}", premium: premium))
    expect verdicts_on(office_with(rates_for_imports()).0, sheet_of(lines))
      == [:ready([:under_half(1200)]), :ready([]), :ready([]), :ready([:over_double(1200)])]
  })
}

// The line for a masonry home from 2010, given how its header and its row end.
fn line_ending(ada: TestClient, header_end: Str, row_end: Str) -> JudgedRow {
  header = "policyholder,address,construction,year_built,starts,{header_end}"
  ada.send(Server.imports.preview("{header}\n{line("Iris", premium: row_end)}\n")).lines[0]
}

test "a premium that a comma may have split is refused, whatever columns follow it" with scenarios {
  play(() => {
    ada = office_with(two_band_rates()).0
    split: List<(Text, Text)> = [
      ("premium,notes", "$1,500"),
      ("premium,notes", "$1,500,"),
      ("premium,notes", "1,500.25,"),
      ("premium,notes", "12,000,"),
      ("premium,,", "$1,500,,"),
      ("premium", "$1,500"),
    ]

    reason = "A comma may have split the premium. Write it with cents and no comma, as 1500.00."
    for (header_end, row_end) in split {
      expect line_ending(ada, header_end, row_end).verdict == :refused(:invalid(reason))
    }

    whole: List<(Text, Usd, List<Warning>)> = [
      (`"$1,500",`, 1500, []),
      ("1500,204", 1500, []),
      ("900,204", 900, []),
      ("95.00,204", 95, [:under_half(1000)]),
      ("95,2040", 95, [:under_half(1000)]),
      ("95,204 Main St", 95, [:under_half(1000)]),
    ]

    for (row_end, premium, warned) in whole {
      JudgedRow { row, verdict } = line_ending(ada, "premium,notes", row_end)
      expect verdict == :ready(warned) and row.cells is :valid(entry) and entry.premium == premium
    }
  })
}
