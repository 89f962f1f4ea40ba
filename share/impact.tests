import ./cover { Status, day }
import ./pricing { Home, home }
import ./rates { row, spring_rates }
import ./renewal { first_price }

fn insured(home: Home, status: Status = :in_force) -> Insured {
  Insured {
    number: 1,
    name: "Iris",
    address: "1 Elm St",
    status,
    renews_on: day("2028-03-01"),
    price: first_price(home),
  }
}

test "a summary counts each active policy once, at the age that its home will be" {
  rates = Rates {
    ..spring_rates(),
    constructions: [row(:wood_frame, 115), row(:masonry, 95), row(:log, 120)],
  }

  policies = [
    insured(home(2010, :wood_frame)),                 // $1,100 to $1,150
    insured(home(1998, :masonry), status: :overdue),  // $950 to $1,187.50, capped at $1,045
    insured(home(2010, :masonry)),                    // $950 still
    insured(home(2010, :log)),                        // $1,400 to $1,200
    insured(home(1947, :log)),                        // $1,750, and then too old
    insured(home(2010, :log), status: each(Status.lapsed, Status.canceled)),
  ]

  expect summarize(try_rates(rates, policies)) == Summary {
    rising: 2,
    staying: 1,
    falling: 1,
    unpriced: 1,
    capped: 1,
    before: 4400,
    after: 4345,
    held_back: 142.50,
    lost: 1750,
  }
}
