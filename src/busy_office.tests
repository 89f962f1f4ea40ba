// An office with realistic data, for checking the layout and for taking screenshots.
import calls { Seen }
import random
import test_tabs { css }
import server/scenarios { TestClient }
import ../share/cover { day }
import ../share/pricing { home }
import ../share/rates { Construction, Rates, band, plain_rates, row }
import ./drafts
import ./main { play }
import ./office { correct_to, due_soon, insure, office_with, publish_book, renew_policy, set_rates }
import ./people { actuary, agent }
import ./policy { Holder }
import ./quotes { Application }

const first_names: List<Text> = [
  "Marisol", "Theodore", "Priya", "Owen", "Grace", "Hassan", "Lucille", "Kenji", "Nora",
]

const last_names: List<Text> = [
  "Alvarez", "Whitcombe", "Nair", "Brennan", "Oyelaran", "Fitzgerald-Moss", "Tanaka",
]

const streets: List<Text> = [
  "Maple Street, Dover",
  "Old Mill Road, Rochester",
  "Harbor View Lane, Portsmouth",
]

fn last_years_rates() -> Rates {
  Rates {
    base: 1180,
    ages: [
      band(0, 9, 85), band(10, 24, 100), band(25, 49, 112.5), band(50, 79, 130), band(80, 120, 155),
    ],
    constructions: [
      row(:wood_frame, 110), row(:brick_veneer, 100), row(:masonry, 92), row(:concrete, 85),
      row(:steel_frame, 88), row(:log, 135), row(:manufactured, 150),
    ],
    cap: 10,
  }
}

fn next_rates() -> Rates {
  Rates {
    base: 1225,
    ages: [
      band(0, 9, 78), band(10, 24, 96), band(25, 49, 112.5), band(50, 79, 138), band(80, 100, 175),
    ],
    constructions: [
      row(:wood_frame, 116), row(:brick_veneer, 100), row(:masonry, 88), row(:concrete, 80),
      row(:steel_frame, 88), row(:log, 150), row(:manufactured, 150),
    ],
    cap: 12,
  }
}

fn customer(i: Int, edit rng: random.Rng) -> Application {
  Application {
    holder: Holder {
      name: "{first_names[i % 9]} {last_names[i % 7]}",
      address: "{rng.below(300) + 1} {streets[i % 3]}",
    },
    home: home(2026 - rng.below(105), Construction.all[rng.below(10) % 7]),
    starts: day("2026-03-02").plus_days(i * 6) else panic("that's a date"),
  }
}

// Returns the actuary, an agent and a draft's id. Policies 1001 to 1005 have been renewed.
pub fn busy_office() -> (TestClient, TestClient, Text) {
  (ada, ann) = (actuary(), agent("ann"))
  var rng = random.new(7)
  customers = List.filled_by(60, i => customer(i, edit rng))
  publish_book(ada, "2026 rates", last_years_rates())
  for application in customers { _ = ann.send(Server.quotes.save(Seen.of(1), application)) }

  publish_book(ada, "Spring 2027", Rates {
    ..last_years_rates(),
    base: 1260,
    constructions: next_rates().constructions,
    cap: 8,
  })

  for number in 1001..=1005 { renew_policy(ann, number) }

  id = ada.send(Server.drafts.start(2, "Older homes review"))
  set_rates(ada, id, next_rates())
  (ada, ann, id)
}

test "every screen fits a phone" with scenarios, test_tabs {
  set_time_limit(2m)
  play(() => {
    (ada, ann, id) = busy_office()
    screens: List<(TestClient, List<Text>)> = [
      (ann, ["/", "/quote", "/rates", "/policies/1004", "/policies/1008/renewal", "/account"]),
      (ada, ["/drafts", "/drafts/{id}", "/people", "/", "/policies/import"]),
    ]

    for (person, addresses) in screens {
      tab = person.open_tab("/")
      tab.resize(390, 800)
      for address in addresses {
        tab.visit(address)
        expect not tab.overflows_horizontally(css("main"))
      }
    }
  })
}

test "the longest name and address fit a phone, in a correction and in a quote's match"
    with scenarios, test_tabs {
  set_time_limit(2m)
  play(() => {
    (ann, name, address) = (office_with(plain_rates()).1, "W".repeat(100), "W".repeat(200))
    correct_to(ann, insure(ann, "Iris", starts: due_soon), name, address)
    tab = ann.open_tab("/policies/1001")
    tab.resize(390, 800)
    expect tab.is_visible("Corrections") and not tab.overflows_horizontally(css("main"))
    tab.visit("/quote")
    tab.type("Address", address)
    expect tab.is_visible("Policy 1001") and not tab.overflows_horizontally(css("main"))
  })
}
