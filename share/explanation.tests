import ./pricing { home }
import ./rates { BasePrice, band, row, spring_rates }
import ./renewal { first_price, renew }

fn lines(rates: Rates, last: Price, next: Price) -> List<Text> {
  explain(rates, last, next).map(step => "{step.cause.name} {step.amount} ({step.detail})")
}

test "a premium that stays as it was needs no steps" {
  last = first_price(home(2010, :log))
  expect explain(spring_rates(), last, renew(spring_rates(), last, last.rating.home, 2028))
    .is_empty()
}

test "each cause gets its own share of a change" {
  // Its full price at 29 was $1,100, and a cap had held that to $1,060.
  last = Price { rating: first_price(home(1998, :wood_frame)).rating, premium: 1060 }
  rates = Rates {
    base: 1200,
    ages: [band(0, 29, 105), band(30, none, 130)],
    constructions: [row(:wood_frame, 100), row(:log, 150)],
    cap: 5,
  }

  expect lines(rates, last, renew(rates, last, home(1998, :log), 2028)) == [
    "earlier_cap 40.00 (The full price was $1,100.00)",
    "base_price 220.00 ($1,000.00 → $1,200.00)",
    "age_rate 66.00 (At age 29: 100% → 105%)",
    "construction_rate -126.00 (Wood frame: 110% → 100%)",
    "aging 300.00 (A new band at age 30: 105% → 130%)",
    "home_changed 780.00 (Wood frame, built 1998 → Log, built 1998)",
    "cap -447.00 (A rise is limited to 5%, plus what the change to the home adds)",
  ]
}

test "if the new book has no band for last year's age, the difference is put down to aging" {
  last = first_price(home(2018, :masonry))
  rates = Rates { ..spring_rates(), ages: [band(10, none, 96)] }
  expect lines(rates, last, renew(rates, last, last.rating.home, 2028))
    == ["aging 57.00 (A new band at age 10: 90% → 96%)"]
}

data Figures { base: BasePrice, young: Multiplier, aged: Multiplier, log: Multiplier, cap: Cap }

test "over any run of books, each step has the sign of the figure that it blames" (
  years: List<Figures>,
) {
  var last = first_price(home(2000, :log))
  for i, it in years {
    rates = Rates {
      base: it.base,
      ages: [band(0, 29, it.young), band(30, none, it.aged)],
      constructions: [row(:log, it.log)],
      cap: it.cap,
    }

    (was, next) = (last.rating, renew(rates, last, last.rating.home, 2028 + i))
    for step in explain(rates, last, next) {
      moved = match step.cause {
        :earlier_cap => 1
        :base_price => (it.base - was.base).units
        :age_rate => ((if was.age < 30 { it.young } else { it.aged }) - was.band.multiplier).units
        :construction_rate => (it.log - was.construction_multiplier).units
        :aging => if was.age == 29 { (it.aged - it.young).units } else { 0 }
        :home_changed => 0
        :cap => -1
      }

      expect moved * step.amount.units > 0
    }

    last = next
  }
}
