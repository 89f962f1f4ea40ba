// The totals of what a draft would do.
import ../../share/impact
import ../../share/impact { Summary }
import ../../share/insured { Insured }
import ../../share/money { Usd, dollars }
import ../../src/books { ShownBook }
import ./ledgers { RiseOrFall }

pub view ImpactTotals(summary: Summary) {
  <dl class="stats">
    <div>
      <dt>"Pay more"</dt>
      <dd class="rise">{summary.rising.with_commas()}</dd>
      <dd>"{summary.falling} less, {summary.staying} the same"</dd>
    </div>
    <div>
      <dt>"Premiums at renewal"</dt>
      <dd>{dollars(summary.after)}</dd>
      <dd><RiseOrFall before={summary.before} after={summary.after}/></dd>
    </div>
    <div>
      <dt>"Held back by the cap"</dt>
      <dd>{dollars(summary.held_back)}</dd>
      <dd>"On {summary.capped.with_noun("policy", "policies")}"</dd>
    </div>
  </dl>
}

// Homes age and old caps run out under any book, so this shows how much is the draft's own doing.
// It compares whole totals, and not rises, since the two books may price different policies.
pub view Comparison(summary: Summary, current: ShownBook, insured: [Insured]) {
  live anyway = impact.summarize(impact.try_rates(current.rates, insured))

  <p class="anyway">
    "For comparison, renewals under {current.name} would bring in {dollars(@anyway.after)} "
    "from {@anyway.priced().with_noun("policy", "policies")}. This draft would bring in "
    <strong>{more_or_less(summary.after - @anyway.after)}</strong>
    "."
  </p>
}

fn more_or_less(gain: Usd) -> Text {
  if gain == 0 { return "the same" }
  if gain > 0 { "{dollars(gain)} more" } else { "{dollars(-gain)} less" }
}

pub view UnpricedWarning(summary: Summary) {
  if summary.unpriced > 0 {
    <p class="alert danger">
      "{summary.unpriced.with_noun("policy", "policies")}, paying {dollars(summary.lost)} a year, would get no price and couldn't be renewed."
    </p>
  }
}
