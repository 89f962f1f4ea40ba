// The totals of what a draft would do.
import ../../share/impact { Summary }
import ../../share/money { dollars }
import ./ledgers { Change }

pub view Totals(summary: Summary) {
  <dl class="stats">
    <div>
      <dt>"Pay more"</dt>
      <dd class="rise">{summary.rising.with_commas()}</dd>
      <dd>"{summary.falling} less, {summary.staying} the same"</dd>
    </div>
    <div>
      <dt>"Premiums at renewal"</dt>
      <dd>{dollars(summary.after)}</dd>
      <dd><Change before={summary.before} after={summary.after}/></dd>
    </div>
    <div>
      <dt>"Held back by the cap"</dt>
      <dd>{dollars(summary.held_back)}</dd>
      <dd>"On {summary.capped.with_noun("policy", "policies")}"</dd>
    </div>
  </dl>
}

pub view UnpricedWarning(summary: Summary) {
  if summary.unpriced > 0 {
    <p class="alert danger">
      "{summary.unpriced.with_noun("policy", "policies")}, paying {dollars(summary.lost)} a year, would get no price and couldn't be renewed."
    </p>
  }
}
