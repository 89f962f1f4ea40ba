// Prices a home as it's typed in, and saves it as a policy.
import calls
import editing { Draft }
import locale
import router
import time
import widgets/toasts
import ../../share/renewal { first_offer }
import ../../src/account
import ../../src/books { ShownBook }
import ../../src/matching { AddressMatch }
import ../../src/quotes { Application }
import ./form_parts { Field }
import ./layout { Shell }
import ./ledgers { Worksheet }
import ./no_price { NoBookYet, NoPriceNotice }
import ./quote_parts { HomeFields, PricedFrom }

view QuoteScreen() at "/quote" in Shell {
  live me = await Server.account.me()
  live current = await Server.books.current()

  <title>"New quote"</title>
  <h1>"New quote"</h1>
  if @current is some(book) {
    <QuoteForm book={book} may_save={@me.role is :agent}/>
  } else {
    <NoBookYet/>
  }
}

view QuoteForm(book: ShownBook, may_save: Bool) {
  var today = locale.local_date(Clock.now()) else time.date(Clock.now())
  var draft = Draft<Application>.blank().preset((edit new) => new.starts.set(@today))
  live decision = calls.deciding_on(book.number)

  // This isn't a live query, since a form can't be sent while one is loading.
  var matches = List<AddressMatch>()

  fn look_up() {
    @matches =
      await Server.matching.at_address(@draft.holder.address.text(), @draft.holder.name.text())
  }

  task follow_typing {
    restart on @draft.holder.address.text(), @draft.holder.name.text()

    await look_up() catch _ { @matches = [] }  // Saving looks again, and reports any failure.
  }

  // A quick press can beat the lookup, and another agent may have saved a policy since. This takes
  // the form only so that a mistake in a field is reported first.
  fn check_matches_were_shown(_valid: Application) {
    shown = Set.of(@matches.map(policy => policy.number))
    await look_up()
    if @matches.first_where(policy => not shown.has(policy.number)) is some(unseen) {
      fail calls.invalid("Policy {unseen.number} is at that address, so check it first.")
    }
  }

  <form
    class="halves"
    edits={edit @draft}
    key={1}
    on.submit={
      await check_matches_were_shown(form)
      number = await Server.quotes.save(@decision.seen, form) catch refusal {
        if refusal.code == "already-insured" { await look_up() }
        fail refusal
      }

      toasts.show("Policy {number} has been saved.", kind: :success)
      router.push("/policies/{number}")
    }
  >
    <div class="stack">
      <h2>"The home"</h2>
      <HomeFields home={edit @draft.home}/>
      <div class="pair">
        <Field label="Cover starts" type="date" value={edit @draft.starts} required/>
      </div>
      if may_save {
        <h2>"The policyholder"</h2>
        <Field label="Name" value={edit @draft.holder.name} required autocomplete="off"/>
        <Field label="Address" value={edit @draft.holder.address} required autocomplete="off"/>
        <AlreadyInsured matches={@matches}/>
      }
    </div>
    <div class="card stack">
      <div><h2>"The premium"</h2><PricedFrom book={book}/></div>
      if @draft.home.value() is some(home) and @draft.starts.value() is some(starts) {
        match first_offer(book.rates, home, starts.year) {
          :priced(price) => <Worksheet price={price}/>
          :unpriced(no_price) => <NoPriceNotice reason={no_price.reason()}/>
        }
      } else {
        <p class="empty">"Describe the home, and its premium is worked out here."</p>
      }
      if may_save {
        <button class="primary">"Save as a policy"</button>
      } else {
        <p class="muted">"You can price any home here, but only an agent can save a policy."</p>
      }
    </div>
  </form>
}

// A customer's own policy stops their quote, so then the others at the address don't matter.
view AlreadyInsured(matches: [AddressMatch]) {
  live is_refused = matches.any(policy => policy.is_same_name)

  for policy in matches if policy.is_same_name == @is_refused {
    <p class="alert insured {if @is_refused { "danger" } else { "warning" }}" role="alert">
      <a href="/policies/{policy.number}">"Policy {policy.number}"</a>
      " already insures {policy.holder.name} at {policy.holder.address}, so "
      if @is_refused {
        "this quote can't be saved."
      } else {
        "check that the home is changing hands before you save."
      }
    </p>
  }
}
