import ./drawn { DrawnHome, DrawnYears }
import ./pricing { NoPrice, home }
import ./rates { row, spring_rates }

// A policy that was new in 2027.
pub fn first_price(home: Home) -> Price { Price.full(pricing.rate(spring_rates(), home, 2027)) }

// The same, but imported at what it really paid.
pub fn imported_price(home: Home, premium: Premium) -> Price {
  Price { ..first_price(home), premium, is_imported: true }
}

// A first year for a drawn test, which was imported if `paid` says what for.
pub fn drawn_price(home: DrawnHome, paid: Premium?) -> Price {
  imported_price(home.home(), paid else return first_price(home.home()))
}

fn second_premium(rates: Rates, was: Home, now: Home? = none) -> Usd {
  renew(rates, first_price(was), now else was, 2028).premium
}

test "a rise is charged up to the cap, and a fall in full" {
  cottage = home(2010, :wood_frame)  // It paid $1,100.
  expect second_premium(spring_rates(), cottage) == 1100
  expect second_premium(Rates { ..spring_rates(), base: 1050 }, cottage) == 1155
  expect second_premium(Rates { ..spring_rates(), base: 1500 }, cottage) == 1210
  expect second_premium(Rates { ..spring_rates(), base: 1500, cap: 0 }, cottage) == 1100
  expect second_premium(Rates { ..spring_rates(), base: 500 }, cottage) == 550
}

test "a home that ages into a dearer band is capped, and catches up over the years" {
  villa = home(1998, :masonry)  // It paid $950 at 29, and its full price is $1,187.50 from 30 on.
  var price = first_price(villa), premiums = List<Usd>()
  for year in 2028..=2031 {
    price = renew(spring_rates(), price, villa, year)
    premiums.push(price.premium)
  }

  expect premiums == [1045, 1149.50, 1187.50, 1187.50]
}

test "an imported home is capped from what it really paid, and never pays over the full price" {
  cottage = home(2010, :wood_frame)  // Its full price is $1,100.
  (paid, premium, held_back) = each<(Premium, Usd, Usd)>(
    (1, 1.10, 1098.90),
    (900, 990, 110),
    (1000, 1100, 0),
    (1_000_000, 1100, 0),
  )

  last = imported_price(cottage, paid)
  next = renew(spring_rates(), last, cottage, 2028)
  expect last.held_back() == 0 and next.premium == premium and next.held_back() == held_back
}

test "the cap is rounded down" { expect largest_rise(999.99, 10) == 99.99 }

test "only what a change to the home adds is outside the cap" {
  dearer = Rates { ..spring_rates(), base: 1500 }
  cottage = home(2010, :wood_frame)  // Unchanged, it would be held to $1,210 out of $1,650.
  expect second_premium(dearer, cottage, now: home(2010, :log)) == 1210 + 450
  expect second_premium(dearer, cottage, now: home(2010, :masonry)) == 1210
  expect second_premium(dearer, cottage, now: home(2011, :wood_frame)) == 1210
}

test "a home that has left the tables isn't renewed, unless it has changed to fit them" {
  expect second_premium(spring_rates(), home(1947, :log)) fails NoPrice.age(81)

  only_masonry = Rates { ..spring_rates(), constructions: [row(:masonry, 200)] }
  expect second_premium(only_masonry, home(2010, :log)) fails NoPrice.construction(:log)
  expect second_premium(only_masonry, home(2010, :log), now: home(2010, :masonry)) == 2000
}

test "a change from a construction that has been dropped is measured from its last multiplier" {
  // It paid $1,400. At 140% it would now cost $2,800, so 150% adds $200.
  rates = Rates { ..spring_rates(), base: 2000, constructions: [row(:masonry, 150)] }
  expect second_premium(rates, home(2010, :log), now: home(2010, :masonry)) == 1540 + 200
}

test "a new minimum doesn't take a renewal beyond the cap, so a home catches up over the years" {
  (villa, rates) = (home(2010, :masonry), Rates { ..spring_rates(), minimum: 1200 })
  var price = first_price(villa), premiums = List<Usd>()  // It paid $950.
  for year in 2028..=2031 {
    price = renew(rates, price, villa, year)
    premiums.push(price.premium)
  }

  expect premiums == [1045, 1149.50, 1200, 1200]
}

test "a change to a home only adds what it costs over the minimum" {
  rates = Rates { ..spring_rates(), minimum: 1200 }
  villa = home(2010, :masonry)  // Unchanged, it would be held to $1,045.
  expect second_premium(rates, villa, now: home(2010, :wood_frame)) == 1045
  expect second_premium(rates, villa, now: home(2010, :log)) == 1045 + 200

  // That goes for a home that has left the tables too.
  only_log = Rates { ..rates, constructions: [row(:log, 140)] }
  expect second_premium(only_log, villa, now: home(2010, :log)) == 1045 + 200
}

test "over any run of books and changes to a home, renewals agree with the plain model" (
  first: DrawnHome,
  imported_at: Premium?,
  years: DrawnYears,
) {
  var last = drawn_price(first, imported_at)
  for i, it in years {
    (was, year) = (last.rating, 2028 + i)
    now = it.changed_to?.home() else was.home
    expected = it.book.renewal_cents(last.premium.units, was, now, year)
    :priced(next) = offer(it.book.rates(), last, now, year) else {
      expect expected is none
      return
    }

    expect next.premium.units == expected and next.rating.home == now
    last = next
  }
}
