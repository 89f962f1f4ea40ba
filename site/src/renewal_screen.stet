// Offers a policy's next year, with any changes to the home.
import calls { Seen }
import editing { Draft }
import locale
import router
import time { Date }
import widgets/dialog
import widgets/toasts
import ../../share/cover { renewal_date }
import ../../share/explanation { explain }
import ../../share/money { dollars }
import ../../share/pricing { Home }
import ../../share/renewal
import ../../share/renewal { Price }
import ../../src/account
import ../../src/books { ShownBook }
import ../../src/policies { PolicyFile }
import ../../src/renewals
import ./layout { Shell }
import ./ledgers { Waterfall, Worksheet }
import ./no_price { NoPriceNotice }
import ./quote_parts { HomeFields, PricedFrom }

view RenewalScreen(number: Int) at "/policies/{number}/renewal" in Shell {
  live me = await Server.account.me()
  live file = await Server.policies.one(number)
  live current = await Server.books.current()

  <title>"Renewal of policy {number}"</title>
  <hgroup>
    <h1>"Renewal for {@file.holder.name}"</h1>
    <p>
      <a href="/policies/{number}">"Policy {number}"</a>
      " · {@file.holder.address} · From {locale.date(renewal_date(@file.latest.starts))}"
    </p>
  </hgroup>
  if @current is some(book) {
    <RenewalForm file={@file} book={book} may_save={@me.role is :agent}/>
  }
}

// Before a policy is due, this shows what it would cost at today's rates.
view RenewalForm(file: PolicyFile, book: ShownBook, may_save: Bool) {
  live last = file.latest.price
  live starts = renewal_date(file.latest.starts)
  live decision = calls.deciding_on(book.number)
  var draft = Draft<Home>.blank().preset((edit new) => new.set(file.latest.price.rating.home))
  live offer = @draft.value().map(home => renewal.offer(book.rates, @last, home, @starts.year))

  // Either way, the agent has to have seen this book's premium. An unchanged home is renewed with
  // no question, so `@decision` stops the first press after a new book arrives.
  fn renew(home: Home) {
    if home == @last.rating.home {
      await save(@decision.seen, @starts, home)
    } else {
      await ask_and_save()
    }
  }

  // The question gives the premium itself, so `@decision` would stop a press for nothing. The book
  // and the year are read before asking, so that the server refuses an answer that has gone stale.
  fn ask_and_save() {
    price = match @offer else panic("a home that the form accepts has an offer") {
      :priced(priced) => priced
      :unpriced(no_price) => fail calls.invalid(no_price.refusal())
    }

    // allow(unchecked-edit): The question gives this book's premium, so they can't miss it.
    (asked_from, first_day) = (Seen.of(book.number), @starts)

    if await confirm_change(@last.rating.home, price) {
      await save(asked_from, first_day, price.rating.home)
    }
  }

  fn save(priced_from: Seen<Int>, first_day: Date, home: Home) {
    await Server.renewals.renew(file.number, priced_from, first_day, home)
    toasts.show("Policy {file.number} has been renewed.", kind: :success)
    router.push("/policies/{file.number}")
  }

  // An agent tries out changes here, so Enter in a field does nothing, and only the button renews.
  <form class="halves" edits={edit @draft} key={@starts} on.submit={}>
    <div class="stack">
      <hgroup>
        <h2>"Has the home changed?"</h2>
        <p>"What a change adds to the price isn't capped. The rest of a rise still is."</p>
      </hgroup>
      <HomeFields home={edit @draft}/>
      if @offer is some(:priced(price)) {
        <h2>"How it's priced"</h2>
        <Worksheet price={price}/>
      }
    </div>
    <div class="card stack">
      <div><h2>"The new premium"</h2><PricedFrom book={book}/></div>
      match @offer {
        some(:priced(price)) => <Waterfall
          before={@last.premium}
          steps={explain(book.rates, @last, price)}
          after={price.premium}
        />
        some(:unpriced(no_price)) => <NoPriceNotice reason={no_price.reason()}/>
        none => <p class="empty">"Describe the home, and its premium is worked out here."</p>
      }
      if file.status.renewal_problem() is some(problem) {
        <p class="alert">"{problem} These figures are only a preview, at today's rates."</p>
      } else if may_save {
        <button type="button" class="primary" on.click={await renew(form)}>
          "Renew for a year"
        </button>
      }
    </div>
  </form>
}

fn confirm_change(was: Home, price: Price) -> Bool {
  await dialog.confirm(
    "Renew with the changed home?",
    detail: "It was “{was.label()}”, and would be “{price.rating.home.label()}”. The new premium is {dollars(price.premium)}. This can't be undone.",
    accept: "Renew it",
    decline: "Not yet",
    is_destructive: true,
  )
}
