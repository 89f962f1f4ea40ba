// Importing through the page. A scene starts on 2027-03-01.
import test_tabs { BrowserTab, css }
import server/scenarios { TestClient, anonymous, wait }
import ../share/rates { rates_for_imports }
import ./main { play }
import ./office { due_soon, import_sheet, insure, office_with, publish_book }
import ./people { actuary }
import ./policies
import ./sheet { line, sheet_of, sheet_of_three, sheet_with_mistakes }

fn choose(tab: BrowserTab, contents: [u8]) {
  tab.add_file("policies.csv", "text/csv", contents)
  tab.type("Choose a sheet", "policies.csv")
}

pub fn previewed(ada: TestClient, contents: [u8]) -> BrowserTab {
  tab = ada.open_tab("/policies/import")
  choose(tab, contents)
  tab
}

// The ready rows and what they pay, and then those that are refused and already imported.
fn counts(tab: BrowserTab) -> List<Text> { tab.texts(css(".stats dt + dd")) }

// Each row's number and verdict, in the order shown.
fn verdicts_shown(tab: BrowserTab) -> List<Text> {
  (numbers, said) =
    (tab.texts(css("tbody tr > :nth-child(1)")), tab.texts(css("tbody tr > :nth-child(3)")))
  List.filled_by(numbers.size, i => "{numbers[i]} {said[i]}")
}

test "an actuary previews a sheet, and imports it once whatever the network does"
    with scenarios, test_tabs {
  play(() => {
    (ada, ann) = office_with(rates_for_imports())
    tab = ada.open_tab("/")
    tab.click("Import…")
    choose(tab, sheet_of_three)
    expect counts(tab) == ["3", "$3,700.00", "0", "0"]
    expect tab.texts(css("tbody tr")) == [
      "2 Holder One 12 Elm St, Dover Ready Masonry, built 2010 Mar 16, 2026 $1,000.00",
      "3 Holder Two 9 Oak St Ready Masonry, built 2010 Mar 16, 2026 $1,500.00",
      "4 Holder Three 4 Ash St Ready Masonry, built 2010 Mar 16, 2026 $1,200.00",
    ]
    expect ann.send(Server.policies.list()).is_empty()

    tab.set_network(each(:ok, :lost_reply(1), :lost_request(1), :repeat(1s)))
    tab.click("Import 3 policies")
    wait(3s)
    expect tab.address() == "/" and tab.is_visible("Policies 1001 to 1003 have been imported.")
    expect ann.send(Server.policies.list()).map(it => it.price.premium) == [1000, 1500, 1200]
    tab.click("Import…")
    expect counts(tab).is_empty()
  })
}

test "each refused row is listed first, by its number and with its reason"
    with scenarios, test_tabs {
  play(() => {
    tab = previewed(office_with(rates_for_imports()).0, sheet_with_mistakes())
    premium = "The premium has to be from $1 to $1,000,000, with at most two decimals, as 1500 or $1,500.00."
    expect counts(tab) == ["2", "$2,000.00", "10", "0"]
    expect verdicts_shown(tab) == [
      "3 Refused This cover has lapsed, since it ended over 30 days ago.",
      "5 Refused Cover can start at most 60 days from now.",
      "7 Refused This home has no price. Log homes have no multiplier.",
      "8 Refused This home has no price. No age band covers a home that's 101 years old.",
      "9 Refused The construction isn't one that the screens name.",
      "10 Refused The start has to be a real date, as 2026-03-16 or 3/16/2026.",
      "11 Refused The policyholder needs a name of up to 100 characters.",
      "12 Refused {premium}",
      "13 Refused {premium}",
      "14 Refused {premium}",
      "2 Ready",
      "4 Ready",
    ]
  })
}

test "warnings come next, and a row links to the policy that it's about" with scenarios, test_tabs {
  play(() => {
    (ada, ann) = office_with(rates_for_imports())
    _ = insure(ann, "Holder One", address: "12 Elm St", starts: due_soon)
    import_sheet(ada, sheet_of([line("Iris")]))
    tab = previewed(ada, sheet_of([
      line("Iris"),
      line("Jon", premium: "600"),
      line("Kim", premium: "2400.01"),
      line("Holder Two", "12 Elm St", premium: "599.99"),
      line("HOLDER ONE", "12 elm st."),
      line("Holder Three", "4 Ash St"),
      line("Holder Three", "4 Ash St"),
    ]))

    expect counts(tab) == ["3", "$3,600.00", "3", "1"] and tab.is_visible("2 with a warning")
    shown = verdicts_shown(tab)
    expect shown == [
      "6 Refused Policy 1001 already insures this customer at this address.",
      "7 Refused Row 8 has the same name and address.",
      "8 Refused Row 7 has the same name and address.",
      "4 Ready, with a warning It pays over double that year's full price, $1,200.00.",
      "5 Ready, with a warning Policy 1001 already insures someone else at this address. It pays under half of that year's full price, $1,200.00.",
      "3 Ready",
      "2 Already imported Policy 1002 came from this row.",
    ]

    tab.click("Policy 1002")
    expect tab.texts(css("h1")) == ["Iris"]
    tab.back()
    expect verdicts_shown(tab) == shown
  })
}

test "a sheet with no ready row has nothing to confirm" with scenarios, test_tabs {
  play(() => {
    (ada, _) = office_with(rates_for_imports())
    import_sheet(ada, sheet_of_three)
    tab = previewed(ada, sheet_of_three)
    expect counts(tab) == ["0", "$0.00", "0", "3"] and tab.count(css("main form button")) == 0
  })
}

test "a stale preview saves nothing, and is replaced for another look" with scenarios, test_tabs {
  play(() => {
    (ada, ann) = office_with(rates_for_imports())
    tab = previewed(ada, sheet_of_three)
    _ = insure(ann, "Holder Two", address: "9 Oak St", starts: due_soon)
    wait(5s)
    tab.click("Import 3 policies")
    expect tab.has_text(css(".form-error"), "Nothing was imported, since a row's verdict")
    expect counts(tab) == ["2", "$2,200.00", "1", "0"]

    publish_book(ada, "Book 2", rates_for_imports())
    wait(5s)
    tab.click("Import 2 policies")
    expect tab.has_text(css(".form-error"), "Nothing was imported, since another rate book")
    expect ann.send(Server.policies.list()).size == 1

    wait(5s)
    tab.click("Import 2 policies")
    expect ann.send(Server.policies.list()).map(it => it.name)
      == ["Holder Two", "Holder One", "Holder Three"]
  })
}

test "a sheet that's refused whole says why, and takes the last one's place"
    with scenarios, test_tabs {
  play(() => {
    (contents, reason) = each<(List<u8>, Str)>(
      (concat([sheet_of_three, "\nRen", [0xe9], "e"]), "can't be read as UTF-8"),
      (List.filled(5_000_001, u8(' ')), "over 5 MB"),
      (concat([sheet_of_three.replace(",premium", "")]), "no premium column"),
      (concat([sheet_of_three, "\n\"Iris"]), "At line 5, a quote isn't closed"),
    )

    tab = previewed(office_with(rates_for_imports()).0, sheet_of_three)
    choose(tab, contents)
    expect tab.has_text(css(".alert"), reason) and tab.count(css("main form")) == 0
    choose(tab, sheet_of([line("Iris")]))
    expect tab.is_visible("Import 1 policy") and tab.count(css(".alert")) == 0
  })
}

test "the template is a sheet that only needs its rows" with scenarios, test_tabs {
  play(() => {
    tab = office_with(rates_for_imports()).0.open_tab("/policies/import")
    tab.click("Download a template")
    template = tab.downloads().last()?.text() else panic("nothing was downloaded")
    choose(tab, template)
    expect counts(tab) == ["0", "$0.00", "0", "0"]
    choose(tab, template + line("Iris"))
    expect counts(tab) == ["1", "$1,000.00", "0", "0"]
  })
}

test "importing is only offered to an actuary, once there's a book" with scenarios, test_tabs {
  play(() => {
    early = actuary().open_tab("/")
    expect not early.is_visible("Import…")
    early.visit("/policies/import")
    expect early.is_visible("No rate book has been published yet.")

    tab = office_with(rates_for_imports()).1.open_tab("/")
    expect not tab.is_visible("Import…")
    tab.visit("/policies/import")
    expect tab.is_visible("Only an actuary can import policies.")
    expect anonymous().open_tab("/policies/import").is_visible("Sign in")
  })
}

test "a preview with the longest cells fits a phone" with scenarios, test_tabs {
  set_time_limit(2m)
  play(() => {
    lines = [line("W".repeat(100), "W".repeat(200)), line("W".repeat(5_000))]
    tab = previewed(office_with(rates_for_imports()).0, sheet_of(lines))
    tab.resize(390, 800)
    expect tab.is_visible("Import 1 policy") and not tab.overflows_horizontally(css("main"))
  })
}
