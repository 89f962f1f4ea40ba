// A scene starts on 2027-03-01.
import calls { Edit, Seen }
import tasks
import test_tabs { BrowserTab, css }
import server/scenarios { TestClient, consistently, move_clock, wait }
import ../share/cover { day }
import ../share/pricing { home }
import ../share/rates { Rates, plain_rates, two_band_rates }
import ./account { signed_in }
import ./earlier_releases { office_before_any_alphabet, office_of_first_release }
import ./main { play }
import ./office {
  application, cancel_policy, correct_to, due_soon, filled_quote, import_sheet, insure, office_with,
  publish_book, renew_policy, verdicts_on,
}
import ./people { agent }
import ./policies
import ./policy { Address, HolderName }
import ./quotes
import ./sheet { line, sheet_of }

// ## Which spellings match

test "text matches whatever its letter case, white space, commas and periods" {
  (one, other) = each(
    ("Holder One", "HOLDER  ONE"),
    ("Holder One", " holderone\n"),
    ("12 Elm St, Apt. 4", "12\u{a0}elm\tst.\u{3000}apt 4"),
    ("Renée Weiß", "RENÉE WEISS"),
    ("Renée", "Rene\u{301}e"),
    ("12 Elm St", "12 Elm St ․ །༎ ၊။ ᜵᜶ ។៕ ᪨᪩᪪᪫ ᭞᭟ ᰻᰼ ᱾᱿ ꤯ ꧈꧉ ꫰꯫"),
  )
  expect match_key(one) == match_key(other)
}

test "text that differs in any other way doesn't match" {
  (one, other) = each(
    ("12 Elm St", "12 Elm Street"),
    ("12 Elm St #4", "12 Elm St 4"),
    ("One, Holder", "Holder One"),
    ("O'Neil", "ONeil"),
    ("Ann-Marie", "Ann Marie"),
    ("Renée", "Renee"),
    ("李", "王"),
  )
  expect match_key(one) != match_key(other)
}

// Turkish pairs i with İ, and ı with I.
fn upper_in_turkish(text: Str) -> Text { unicode.upper(text.replace("i", "İ")) }
fn lower_in_turkish(text: Str) -> Text { unicode.lower(text.replace("İ", "i").replace("I", "ı")) }

test "every letter matches its capital and its small form, however its accents were typed" {
  ranges = unicode.property_ranges("Cased") else panic("that's a property")
  for range in ranges.chunks(2) {
    for code in range[0]..=range[1] {
      letter = "{Char.of(u32(code)) else continue}"
      for typed in [letter, unicode.nfd(letter)] {
        retyped = [
          unicode.upper(typed),
          unicode.lower(typed),
          upper_in_turkish(typed),
          lower_in_turkish(typed),
        ]

        expect retyped.filter(it => match_key(it) != match_key(letter)).is_empty()
      }
    }
  }
}

// The ways to type each letter. No two of these lists are the same letter.
const letters: List<List<Text>> = [
  ["i", "I", "İ", "ı", "i\u{307}", "I\u{307}"],
  ["í", "Í", "ı\u{301}", "İ\u{301}"],
  ["ị", "Ị", "İ\u{323}", "ị\u{307}"],
  ["z", "Z"],
  ["ż", "Ż", "z\u{307}"],
  ["s", "S"],
  ["ş", "Ş", "S\u{327}"],
  ["σ", "Σ", "ς"],
  ["王"],
  ["?"],
  ["\u{ff1b}"],
]

const fillers: List<Text> = ["", " ", ",", ".", "\u{ff0c}", "\u{60c}", "\u{3002}", "\u{964}"]

data Keyed { letter: u8, spelling: u8, filler: u8 }

fn Keyed.meant(self) -> Int { Int(@letter) % letters.size }

fn Keyed.text(self) -> Text {
  spellings = letters[@meant()]
  spellings[Int(@spelling) % spellings.size] + fillers[Int(@filler) % fillers.size]
}

test "two texts match just if they have the same letters" (
  shared: List<(Keyed, u8, u8)>,
  last: (Keyed, Keyed),
) {
  one = shared.map(it => it.0) + [last.0]
  other = shared.map(((keyed, spelling, filler)) => Keyed { ..keyed, spelling, filler }) + [last.1]
  keys = [one, other].map(typed => match_key(typed.map(it => it.text()).join("")))
  expect (keys[0] == keys[1]) == (last.0.meant() == last.1.meant())
}

// ## Quotes and corrections

// Returns an agent. Policy 1001 pays $1,000 and is due, and the full price is now $1,500.
fn office_after_a_rise() -> TestClient {
  (ada, ann) = office_with(plain_rates())
  _ = insure(ann, "Holder One", address: "12 Elm St", starts: due_soon)
  publish_book(ada, "Book 2", Rates { ..plain_rates(), base: 1500 })
  ann
}

test "an insured customer's new quote is refused, with a link to the policy to renew"
    with scenarios, test_tabs {
  play(() => {
    ann = office_after_a_rise()
    tab = filled_quote(ann, "HOLDER  ONE", address: "12 elm st.")
    tab.click("Save as a policy")
    expect ann.send(Server.policies.list()).size == 1
    expect tab.has_text(css(".form-error"), "1001")
    expect tab.attribute("Policy 1001", "href") == "/policies/1001"
    expect ["Name", "Address", "Year built"].map(field => tab.value(field))
      == ["HOLDER  ONE", "12 elm st.", "2000"]

    renew_policy(ann, 1001)
    expect ann.send(Server.policies.one(1001)).latest.price.premium == 1100
  })
}

test "a home that may be changing hands is pointed out, and can be saved but not made a double"
    with scenarios, test_tabs {
  play(() => {
    ann = office_after_a_rise()
    tab = filled_quote(ann, "Holder Two", address: "12 Elm St")
    expect tab.texts(css(".insured")) == [
      "Policy 1001 already insures Holder One at 12 Elm St, so check that the home is changing hands before you save.",
    ]
    expect tab.attribute("Policy 1001", "href") == "/policies/1001"
    tab.click("Save as a policy")
    expect tab.address() == "/policies/1002" and tab.texts(css(".stats dd"))[0] == "$1,500.00"
    expect filled_quote(ann, "holder two", address: "12 Elm St").texts(css(".insured"))
      == ["Policy 1002 already insures Holder Two at 12 Elm St, so this quote can't be saved."]

    tab.click("Correct details")
    tab.type("Name", "holder one")
    tab.click("Save")
    expect tab.texts(css(".form-error"))
      == ["Policy 1001 already insures this customer at this address."]
    expect tab.texts(css("h1")) == ["Holder Two"]
    expect ann.send(Server.policies.one(1002)).corrections.is_empty()

    cancel_policy(ann, 1001)
    tab.click("Save")
    expect tab.texts(css("h1")) == ["holder one"]
  })
}

test "a match that hasn't reached the screen yet stops one press, and is shown"
    with scenarios, test_tabs {
  play(() => {
    (_, ann) = office_with(plain_rates())
    (is_lookup_slow, name) = (each(true, false), each("Holder One", "Holder Two"))
    tab = filled_quote(ann, name, address: if is_lookup_slow { "12 Elm S" } else { "12 Elm St" })
    _ = insure(agent("bo"), "Holder One", address: "12 Elm St", starts: due_soon)
    if is_lookup_slow {
      tab.set_network(:late_reply(5s), only: "/_calls/matching/")
      tab.press_in("Address", "t")
    }

    expect not tab.is_visible("Policy 1001")
    tab.click("Save as a policy")
    expect tab.has_text(css(".form-error"), "Policy 1001 is at that address")
    expect tab.is_visible("Policy 1001") and ann.send(Server.policies.list()).size == 1

    tab.click("Save as a policy")
    expect tab.address() == if name == "Holder Two" { "/policies/1002" } else { "/quote" }
  })
}

test "a quote with no match is saved by a press that beats the lookup" with scenarios, test_tabs {
  play(() => {
    tab = filled_quote(office_with(plain_rates()).1, "Holder One", address: "12 Elm S")
    tab.set_network(:late_reply(5s), only: "/_calls/matching/")
    tab.press_in("Address", "t")
    tab.click("Save as a policy")
    expect tab.address() == "/policies/1001"
  })
}

test "a save that another agent's overtakes gets a link to their policy" with scenarios, test_tabs {
  play(() => {
    (ann, bo) = (office_with(plain_rates()).1, agent("bo"))
    tab = filled_quote(ann, "Holder One", address: "12 Elm St")
    tab.set_network(:late_request(5s))
    tab.click("Save as a policy")
    expect insure(bo, "Holder One", address: "12 Elm St", starts: due_soon) == 1001
    wait(20s)
    expect tab.has_text(css(".form-error"), "Policy 1001 already insures this customer")
    expect tab.attribute("Policy 1001", "href") == "/policies/1001"
    expect tab.value("Name") == "Holder One"
  })
}

test "a quote's typing is still there after a look at the policy that it matches"
    with scenarios, test_tabs {
  play(() => {
    tab = filled_quote(office_after_a_rise(), "Holder Two", address: "12 Elm St")
    tab.click("Policy 1001")
    expect tab.texts(css("h1")) == ["Holder One"]
    tab.back()
    tab.click("Save as a policy")
    expect tab.address() == "/policies/1002" and tab.texts(css("h1")) == ["Holder Two"]
  })
}

test "a quote that's being saved isn't said to match itself" with scenarios, test_tabs {
  play(() => {
    tab = filled_quote(office_with(plain_rates()).1, "Holder One", address: "12 Elm St")
    tab.set_network(:late_reply(5s), only: each("/_calls/quotes/save", "/_calls/policies/one"))
    tab.click("Save as a policy")
    expect consistently(20s, () => tab.count(css(".insured")) == 0)
    expect tab.address() == "/policies/1001"
  })
}

test "of two agents who insure one customer at once, one does and the other is told the number"
    with scenarios, test_tabs {
  play(() => {
    agents = [office_with(plain_rates()).1, agent("bo")]
    quote = application("Holder One", home(2000, :masonry), "12 Elm St", due_soon)
    simulate(only: [], () => {
      replies = tasks.map_index(2, i => agents[i].post_call(Server.quotes.save(Seen.of(1), quote)))
      expect replies.count(reply => reply.status() == 200) == 1
      expect replies.count(reply => reply.contains("Policy 1001 already insures")) == 1
    })

    tab = filled_quote(agents[1], "Holder One", address: "12 Elm Street")
    expect tab.count(css(".alert")) == 0
    tab.click("Save as a policy")
    expect tab.address() == "/policies/1002"
  })
}

test "a policy counts until the day that it lapses" with scenarios {
  play(() => {
    _ = insure(office_with(plain_rates()).1, "Holder One", address: "12 Elm St", starts: due_soon)
    quote = application("Holder One", home(2000, :masonry), "12 Elm St", "2027-04-15")
    again = Server.quotes.save(Seen.of(1), quote)
    move_clock(24h * 45)
    expect signed_in("ann").send(again) fails e and e.message.starts_with("Policy 1001")
    move_clock(24h)
    expect signed_in("ann").send(Server.matching.at_address("12 Elm St", "")).is_empty()
    expect signed_in("ann").send(again) == 1002
  })
}

test "policies that already matched can still be renewed, corrected and canceled" with scenarios {
  play(() => {
    (_, ann) = office_of_first_release()
    for number in [1001, 1002] {
      expect ann.send(Server.policies.one(number)).corrections.is_empty()
      renew_policy(ann, number, now: home(2000, :masonry), book: 1, starts: "2027-03-16")
      expect ann.send(Server.policies.one(number)).latest.price.premium == 1000
    }

    correct_to(ann, 1002, "Holder One", "12 Elm St.")
    if each(true, false) {
      correct_to(ann, 1002, "Holder One", "14 Elm St")
      expect correct_to(ann, 1002, "Holder One", "12 Elm St") fails e
        and e.message.starts_with("Policy 1001")
    }

    cancel_policy(ann, 1001)
  })
}

// ## In other alphabets

fn row_at_400(name: Str, address: Str) -> Text { sheet_of([line(name, address, premium: "400")]) }

test "a customer who is retyped with another kind of i can't be insured or imported again"
    with scenarios, test_tabs {
  play(() => {
    (ada, ann) = office_with(two_band_rates())
    import_sheet(ada, row_at_400("İpek Yılmaz", "Işık Sokak 4"))
    (name, address) =
      each<(HolderName, Address)>(("İPEK YILMAZ", "IŞIK SOKAK 4"), ("ipek yilmaz", "işik sokak 4"))

    tab = filled_quote(ann, name, address: address)
    tab.click("Save as a policy")
    expect tab.has_text(css(".form-error"), "Policy 1001 already insures this customer")
    expect tab.attribute("Policy 1001", "href") == "/policies/1001"
    expect verdicts_on(ada, row_at_400(name, address)) == [:already_imported(1001)]

    expect insure(ann, "İpek Yılmaz", address: "Isik Sokak 4", starts: due_soon) == 1002
    expect correct_to(ann, 1002, name, address) fails e and e.code == "already-insured"
    renew_policy(ann, 1001)
    expect ann.send(Server.policies.one(1001)).latest.price.premium == 440
  })
}

test "another alphabet's comma or period doesn't make a new customer" with scenarios {
  play(() => {
    (ada, ann) = office_with(two_band_rates())
    _ = insure(ann, "Al", address: "12 Elm St\u{ff0c}Dover", starts: due_soon)
    address = each<Address>("12 Elm St, Dover", "12 Elm St\u{60c} Dover", "12 Elm St\u{3001}Dover")
    expect insure(ann, "Al", address: address, starts: due_soon) fails e
      and e.code == "already-insured"
    expect verdicts_on(ada, sheet_of([line("王\u{3002}明", "9 Oak St"), line("王明", "9 Oak St")]))
      == [:refused(:repeated(3)), :refused(:repeated(2))]
  })
}

test "a row that an earlier release imported twice keeps both policies, and gets no third"
    with scenarios, test_tabs {
  play(() => {
    (ada, ann) = office_before_any_alphabet()
    for number in [1001, 1002] {
      tab = ann.open_tab("/policies/{number}/renewal")
      tab.click("Renew for a year")
      expect tab.address() == "/policies/{number}" and tab.texts(css(".stats dd"))[0] == "$440.00"

      holder = ann.send(Server.policies.one(number)).holder
      expect verdicts_on(ada, row_at_400(holder.name, holder.address)) == [:already_imported(1001)]
    }

    quote = application("ipek yilmaz", home(2000, :masonry), "işik sokak 4", due_soon)
    third = Server.quotes.save(Seen.of(1), quote)
    expect ann.send(third) fails e and e.code == "already-insured"
    correct_to(ann, 1002, "İpek Yılmaz", "Işık Sokak 4")
    cancel_policy(ann, each(1001, 1002))
    expect ann.send(third) fails e and e.code == "already-insured"
  })
}

// ## Against a plain model

// The model knows who and where is meant, so it never compares any text.
type Choice = Int where 0 <= it <= 1
data Typed { who: Choice, place: Choice, name_spelling: Choice, address_spelling: Choice }

const names: List<HolderName> = ["Holder One", " holder,ONE", "İpek Yılmaz", "ipek  YILMAZ."]

const addresses: List<Address> = [
  "12 Elm St",
  "12 elm st.",
  "12 Elm Street",
  "12, ELMSTREET\u{3002}",
]

fn Typed.name(self) -> HolderName { names[2 * @who + @name_spelling] }
fn Typed.address(self) -> Address { addresses[2 * @place + @address_spelling] }
fn Typed.means(self, other: Typed) -> Bool { @who == other.who and @place == other.place }

type Step = quote(Typed) | correct(u8, Typed) | cancel(u8) | wait_a_month
type Steps = List<Step> where 8 <= it.size <= 20

// Each is saved 15 days before its renewal date, so it lapses in its second month.
data ModelPolicy { number: Int, typed: Typed, months: Int = 0, is_canceled: Bool = false }

fn ModelPolicy.is_active(self) -> Bool { @months < 2 and not @is_canceled }

test "quotes and corrections are refused just when they'd insure a customer twice" (steps: Steps)
    with scenarios {
  set_time_limit(5m)
  play(() => {
    var ann = office_with(plain_rates()).1, model = List<ModelPolicy>(), starts = day("2026-03-16")
    for step in steps {
      active = model.filter(policy => policy.is_active())
      match step {
        :quote(typed) => {
          found = ann.send(Server.matching.at_address(typed.address(), typed.name()))
          there = active.filter(it => it.typed.place == typed.place)
          expect found.map(it => (it.number, it.is_same_name))
            == there.map(it => (it.number, it.typed.who == typed.who))

          quote = application(typed.name(), home(2000, :masonry), typed.address(), "{starts}")
          saving = Server.quotes.save(Seen.of(1), quote)
          if active.first_where(it => it.typed.means(typed)) is some(own) {
            expect ann.send(saving) fails e and e.message.starts_with("Policy {own.number}")
          } else {
            model.push(ModelPolicy { number: ann.send(saving), typed })
          }
        }
        :correct(pick, typed) => if not model.is_empty() {
          edit policy = model[Int(pick) % model.size]
          others = active.filter(it => it.number != policy.number)
          if policy.is_active() and others.any(it => it.typed.means(typed)) {
            expect correct_to(ann, policy.number, typed.name(), typed.address()) fails e
              and e.code == "already-insured"
          } else {
            correct_to(ann, policy.number, typed.name(), typed.address())
            policy.typed = typed
          }
        }
        :cancel(pick) => if not active.is_empty() {
          number = active[Int(pick) % active.size].number
          cancel_policy(ann, number)
          model[number - 1001].is_canceled = true
        }
        :wait_a_month => {
          move_clock(24h * 30)
          (ann, starts) = (signed_in("ann"), starts.plus_days(30) else panic("that's a date"))
          for edit policy in model { policy.months += 1 }
        }
      }

      expect ann.send(Server.policies.list()).map(it => "{it.name} at {it.address}")
        == model.map(it => "{it.typed.name()} at {it.typed.address()}")
    }
  })
}
