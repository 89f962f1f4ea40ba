// What a draft's rates would do. It's all worked out in the page, so it follows each keystroke.
import widgets/tabs
import ../../share/impact
import ../../share/insured { Insured }
import ../../share/rates { Rates }
import ../../src/books { ShownBook }
import ./differences { Differences }
import ./impact_table { ImpactTable }
import ./impact_totals { Comparison, ImpactTotals, UnpricedWarning }
import ./price_grid { PriceGrid }
import ./spread_chart { SpreadChart }

table Pane | label: Str {
  policies | "Who would pay more"
  prices   | "Prices"
  changes  | "Changes"
}

pub view DraftPreview(rates: Rates, current: ShownBook?, insured: [Insured]) {
  var pane = Pane.policies

  <tabs.Tabs
    id="preview"
    aria-label="Preview"
    items={Pane.all}
    selected={@pane}
    on.select={@pane = value}
  >
    view label(tab) { {tab.label} }
  </tabs.Tabs>
  <tabs.Panel id="preview" class="stack">
    match (@pane, current) {
      (:prices, _) => <PriceGrid rates={rates}/>
      (_, none) => <p class="empty">
        "This will be the first rate book, so there's nothing to compare it with."
      </p>
      (:policies, some(book)) => <Impact rates={rates} current={book} insured={insured}/>
      (:changes, some(book)) => {
        <h2>"Changes from {book.name}"</h2>
        <Differences was={book.rates} now={rates}/>
      }
    }
  </tabs.Panel>
}

view Impact(rates: Rates, current: ShownBook, insured: [Insured]) {
  live effects = impact.try_rates(rates, insured)
  live summary = impact.summarize(@effects)

  if @effects.is_empty() {
    <p class="empty">"There are no active policies to try these rates on."</p>
  } else {
    <ImpactTotals summary={@summary}/>
    <Comparison summary={@summary} current={current} insured={insured}/>
    <UnpricedWarning summary={@summary}/>
    <SpreadChart effects={@effects}/>
    <ImpactTable rates={rates} effects={@effects}/>
  }
}
