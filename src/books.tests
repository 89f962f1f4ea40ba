import test_tabs
import test_tabs { css }
import server/scenarios { anonymous }
import ../share/rates { band, row, spring_rates, two_band_rates }
import ./main { play }
import ./office { office_with, publish_book }
import ./people { agent }

test "a new server has no rate book, and a visitor can't ask" with scenarios, test_tabs {
  play(() => {
    expect agent("ann").open_tab("/rates").is_visible("No rate book has been published yet.")
    expect anonymous().send(Server.books.list()) fails e and e.kind is :signed_out
  })
}

test "an unknown book's address says so" with scenarios, test_tabs {
  play(() => {
    tab = office_with(two_band_rates()).1.open_tab("/rates?number=9")
    expect tab.texts(css(".empty")) == ["There's no such rate book."]
  })
}

test "a page from before there were minimums can't read a book, so it can't misprice from one"
    with scenarios {
  play(() => {
    reply = office_with(spring_rates()).1.post_call(Server.books.current())
    expect reply.status() == 200 and not reply.contains("published_by")
  })
}

test "a book shows each price, and how it differs from the one before" with scenarios, test_tabs {
  play(() => {
    (ada, ann) = office_with(spring_rates(), book_name: "Spring")
    publish_book(ada, "Summer", Rates {
      base: 1200,
      ages: [band(20, none, 125), band(0, 19, 100)],
      constructions: [row(:wood_frame, 110), row(:concrete, 80), row(:log, none)],
      cap: 7.5,
    })

    tab = ann.open_tab("/rates")
    expect tab.is_visible("Book 2, published Mar 1, 2027 by The actuary")
    expect tab.texts(css(".stats dt + dd")) == ["$1,200.00", "7.5%"]
    expect tab.texts(css(".price-grid thead th")) == ["Age", "Wood frame × 110%", "Concrete × 80%"]
    expect tab.texts(css(".price-grid tbody tr"))
      == ["0–19 years × 100% $1,320.00 $960.00", "20+ years × 125% $1,650.00 $1,200.00"]
    expect tab.texts(css(".differences li")) == [
      "Base price $1,000.00 → $1,200.00",
      "Renewal cap 10% → 7.5%",
      "0–9 years 90% → 100%",
      "20–29 years 100% → 125%",
      "81+ years no price → 125%",
      "Masonry 95% → no price",
      "Concrete no price → 80%",
      "Log 140% → no price",
    ]

    dearest = css(".price-grid tr:nth-child(2) > :nth-child(2) .shaded")
    expect tab.attribute(dearest, "style") == "--shade: 100%;"

    tab.click("Spring")
    expect tab.texts(css(".stats dt + dd")) == ["$1,000.00", "10%"]
    expect tab.has_text(css(".alert"), "This book has been replaced")
    expect tab.texts(css(".history li")) == ["Summer Mar 1, 2027 Current", "Spring Mar 1, 2027"]
  })
}
