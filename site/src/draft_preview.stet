// What a draft's rates would do. It's all worked out in the page, so it follows each keystroke.
import widgets/tabs
import ../../share/impact
import ../../share/insured { Insured }
import ../../share/rates { Rates }
import ../../src/books { Book }
import ./differences { Differences }
import ./impact_table { ImpactTable }
import ./impact_totals { Totals, UnpricedWarning }
import ./ledgers { Change }
import ./price_grid { PriceGrid }
import ./spread_chart { SpreadChart }

table Pane | label: Str {
  policies | "Who would pay more"
  prices   | "Prices"
  changes  | "Changes"
}

pub view DraftPreview(rates: Rates, current: Book?, insured: [Insured]) {
  var pane = Pane.policies

  <tabs.Tabs
    id="preview"
    aria-label="Preview"
    items={Pane.all}
    selected={@pane}
    on.select={@pane = value}
  >
    view label(tab) { {tab.label} }
  </tabs.Tabs>
  <tabs.Panel id="preview" class="stack">
    match (@pane, current) {
      (:prices, _) => <PriceGrid rates={rates}/>
      (_, none) => <p class="empty">
        "This will be the first rate book, so there's nothing to compare it with."
      </p>
      (:policies, some(book)) => <Impact rates={rates} current={book} insured={insured}/>
      (:changes, some(book)) => {
        <h2>"Changes from {book.name}"</h2>
        <Differences was={book.rates} now={rates}/>
      }
    }
  </tabs.Panel>
}

view Impact(rates: Rates, current: Book, insured: [Insured]) {
  live effects = impact.try_rates(rates, insured)
  live summary = impact.summarize(@effects)

  // Homes age and old caps run out under any book, so this shows how much isn't the draft's doing.
  live anyway = impact.summarize(impact.try_rates(current.rates, insured))

  if @effects.is_empty() {
    <p class="empty">"There are no active policies to try these rates on."</p>
  } else {
    <Totals summary={@summary}/>
    <p class="muted anyway">
      "For comparison, renewing everyone on {current.name}: "
      <Change before={@anyway.before} after={@anyway.after}/>
    </p>
    <UnpricedWarning summary={@summary}/>
    <SpreadChart effects={@effects}/>
    <ImpactTable rates={rates} effects={@effects}/>
  }
}
