import ./drawn { DrawnHome, DrawnYears, at_least, times }
import ./pricing { Premium, home }
import ./rates { BasePrice, Minimum, band, row, spring_rates }
import ./renewal { drawn_price, first_price, imported_price, renew }

fn lines(rates: Rates, last: Price, next: Price) -> List<Text> {
  explain(rates, last, next).map(step => "{step.cause.name} {step.amount} ({step.detail})")
}

test "a premium that stays as it was needs no steps" {
  last = first_price(home(2010, :log))
  expect explain(spring_rates(), last, renew(spring_rates(), last, last.rating.home, 2028))
    .is_empty()
}

test "each cause gets its own share of a change" {
  // Its full price at 29 was $1,100, and a cap had held that to $1,060.
  last = Price { rating: first_price(home(1998, :wood_frame)).rating, premium: 1060 }
  rates = Rates {
    base: 1200,
    ages: [band(0, 29, 105), band(30, none, 130)],
    constructions: [row(:wood_frame, 100), row(:log, 150)],
    cap: 5,
  }

  expect lines(rates, last, renew(rates, last, home(1998, :log), 2028)) == [
    "earlier_cap 40.00 (The full price was $1,100.00)",
    "base_price 220.00 ($1,000.00 → $1,200.00)",
    "age_rate 66.00 (At age 29: 100% → 105%)",
    "construction_rate -126.00 (Wood frame: 110% → 100%)",
    "aging 300.00 (A new band at age 30: 105% → 130%)",
    "home_changed 780.00 (Wood frame, built 1998 → Log, built 1998)",
    "cap -447.00 (A rise is limited to 5%, plus what the change to the home adds)",
  ]
}

test "the steps before a new minimum are measured with last year's, and those after with this year's" {
  // At 29 it came to $1,100, and was raised to $1,150.
  last = Price.full(Rating { ..first_price(home(1998, :wood_frame)).rating, minimum: 1150 })
  rates = Rates {
    base: 1200,
    ages: [band(0, 29, 105), band(30, none, 130)],
    constructions: [row(:wood_frame, 80), row(:log, 70)],
    cap: 2,
    minimum: 1200,
  }

  expect lines(rates, last, renew(rates, last, home(1998, :log), 2028)) == [
    "base_price 170.00 ($1,000.00 → $1,200.00)",
    "age_rate 66.00 (At age 29: 100% → 105%)",
    "construction_rate -236.00 (Wood frame: 110% → 80%)",
    "minimum 50.00 ($1,150.00 → $1,200.00)",
    "aging 48.00 (A new band at age 30: 105% → 130%)",
    "home_changed -48.00 (Wood frame, built 1998 → Log, built 1998)",
    "cap -27.00 (A rise is limited to 2%, plus what the change to the home adds)",
  ]
}

test "last year's minimum stops a fall, even if the home was above it then" {
  last = Price.full(Rating { ..first_price(home(2010, :log)).rating, minimum: 1000 })
  rates = Rates { ..spring_rates(), base: 500 }
  expect lines(rates, last, renew(rates, last, last.rating.home, 2028))
    == ["base_price -400.00 ($1,000.00 → $500.00)", "minimum -300.00 ($1,000.00 → none)"]
}

test "an imported premium moves onto the book, up or down, and no earlier cap is blamed" {
  cottage = home(2010, :wood_frame)
  rates = Rates { ..spring_rates(), base: 1100 }
  steps = [1000, 1100, 1500].map(paid => {
    last = imported_price(cottage, Premium(paid))
    lines(rates, last, renew(rates, last, cottage, 2028))
  })

  rebased = "base_price 110.00 ($1,000.00 → $1,100.00)"
  expect steps[0] == [
    "onto_book 100.00 (The imported year's full price was $1,100.00)",
    rebased,
    "cap -110.00 (A rise is limited to 10%)",
  ]
  expect steps[1] == [rebased]
  expect steps[2] == ["onto_book -400.00 (The imported year's full price was $1,100.00)", rebased]
}

test "if the new book has no band for last year's age, the difference is put down to aging" {
  last = first_price(home(2018, :masonry))
  rates = Rates { ..spring_rates(), ages: [band(10, none, 96)] }
  expect lines(rates, last, renew(rates, last, last.rating.home, 2028))
    == ["aging 57.00 (A new band at age 10: 90% → 96%)"]
}

test "moving a band's end past a home is put down to the new book, and not to aging" {
  last = first_price(home(2002, :masonry))
  rates = Rates { ..spring_rates(), ages: [band(0, 19, 100), band(20, 80, 125)], cap: 50 }
  expect lines(rates, last, renew(rates, last, last.rating.home, 2028))
    == ["age_rate 237.50 (At age 25: 100% → 125%)"]
}

test "if the home as it was has left the tables, the difference is put down to its change" {
  rates = Rates { ..spring_rates(), base: 1100, constructions: [row(:masonry, 200)] }
  last = first_price(home(1947, :log))
  expect lines(rates, last, renew(rates, last, home(2010, :masonry), 2028)) == [
    "base_price 175.00 ($1,000.00 → $1,100.00)",
    "home_changed 275.00 (Log, built 1947 → Masonry, built 2010)",
  ]
}

data Figures {
  base: BasePrice,
  young: Multiplier,
  aged: Multiplier,
  log: Multiplier,
  cap: Cap,
  minimum: Minimum?,
}

test "over any run of books, each step has the sign of the figure that it blames" (
  years: List<Figures>,
) {
  var last = first_price(home(2000, :log))
  for i, it in years {
    rates = Rates {
      base: it.base,
      ages: [band(0, 29, it.young), band(30, none, it.aged)],
      constructions: [row(:log, it.log)],
      cap: it.cap,
      minimum: it.minimum,
    }

    (was, next) = (last.rating, renew(rates, last, last.rating.home, 2028 + i))
    for step in explain(rates, last, next) {
      moved = match step.cause {
        :onto_book => 0
        :earlier_cap => 1
        :base_price => (it.base - was.base).units
        :age_rate => ((if was.age < 30 { it.young } else { it.aged }) - was.band.multiplier).units
        :construction_rate => (it.log - was.construction_multiplier).units
        :minimum => (it.minimum?.units else 0) - (was.minimum?.units else 0)
        :aging => if was.age == 29 { (it.aged - it.young).units } else { 0 }
        :home_changed => 0
        :cap => -1
      }

      expect moved * step.amount.units > 0
    }

    last = next
  }
}

test "as homes change, bands move and rows go, each step leads to the plain model's price" (
  first: DrawnHome,
  imported_at: Premium?,
  years: DrawnYears,
) {
  var last = drawn_price(first, imported_at)
  for i, it in years {
    (book, was, year) = (it.book, last.rating, 2028 + i)
    now = it.changed_to?.home() else was.home
    next = renew(book.rates(), last, now, year) catch _ { return }

    same_age = book.for_age(was.age) else was.band.multiplier
    year_older = book.for_age(was.age + 1) else same_age
    built = book.for_construction(was.home.construction) else was.construction_multiplier
    old_minimum = years.get(i - 1)?.book.minimum
    multiplied = times(times(was.base.units, was.band.multiplier), was.construction_multiplier)
    full_before = at_least(multiplied, old_minimum)
    rebased = times(times(book.base.units, was.band.multiplier), was.construction_multiplier)
    prices = [
      if i == 0 and imported_at is not none { full_before } else { last.premium.units },
      full_before,
      at_least(rebased, old_minimum),
      at_least(times(times(book.base.units, same_age), was.construction_multiplier), old_minimum),
      at_least(times(times(book.base.units, same_age), built), old_minimum),
      at_least(times(times(book.base.units, same_age), built), book.minimum),
      at_least(times(times(book.base.units, year_older), built), book.minimum),
      book.full_cents(now, year) else panic("it was renewed"),
      next.premium.units,
    ]

    steps = explain(book.rates(), last, next)
    for cause in Cause.all {
      so_far = steps.filter(step => Int(step.cause) <= Int(cause)).sum(step => step.amount)
      expect (last.premium + so_far).units == prices[Int(cause)]
    }

    last = next
  }
}
