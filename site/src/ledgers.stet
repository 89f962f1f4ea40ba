// The ledgers for a premium: how it's worked out, what was imported, and why it has changed. A
// draft's totals, table and chart use the same wording and colors for a rise or a fall.
import ../../share/explanation { Step }
import ../../share/money
import ../../share/money { Usd, dollars, percent, signed_dollars }
import ../../share/renewal { Price }

pub view Worksheet(price: Price) {
  live rating = price.rating

  <ol class="ledger worksheet">
    <li><div>"Base price"</div><span>{dollars(@rating.base)}</span></li>
    <li>
      <div>"Age {@rating.age}"<small>"In the band {@rating.band.label()}"</small></div>
      <span class="muted">"× {percent(@rating.band.multiplier)}"</span>
      <span>{dollars(@rating.after_age())}</span>
    </li>
    <li>
      <div>{@rating.home.construction.label}</div>
      <span class="muted">"× {percent(@rating.construction_multiplier)}"</span>
      <span>{dollars(@rating.after_construction())}</span>
    </li>
    if @rating.raised_by() > 0 {
      <li>
        <div>"Raised to the minimum premium"</div>
        <span class="muted">{signed_dollars(@rating.raised_by())}</span>
        <span>{dollars(@rating.full_price())}</span>
      </li>
    }
    if price.held_back() > 0 {
      <li>
        <div>"Held back by the cap"</div>
        <span class="muted">{dollars(-price.held_back())}</span>
        <span>{dollars(price.premium)}</span>
      </li>
    }
    <li class="total"><div>"Yearly premium"</div><span>{dollars(price.premium)}</span></li>
  </ol>
}

// An imported premium wasn't worked out here, so it has no steps.
pub view Imported(price: Price) {
  <ol class="ledger imported">
    <li><div>{price.rating.home.label()}</div></li>
    <li class="total"><div>"Yearly premium"</div><span>{dollars(price.premium)}</span></li>
  </ol>
}

// Each step's bar begins where the one before it ended.
pub view Waterfall(before: Usd, steps: [Step], after: Usd) {
  live edges = bar_edges(steps)

  <ol class="ledger waterfall">
    <li><div>"The year before"</div><span>{dollars(before)}</span></li>
    if steps.is_empty() { <li class="muted">"Nothing has changed the price."</li> }
    for i, step in steps {
      (from, to) = (@edges.get(i) else continue, @edges.get(i + 1) else continue)
      <li>
        <div>{step.cause.label}<small>{step.detail}</small></div>
        <div class="track">
          <div
            class="bar {direction(step.amount)}"
            style.left="{min(from, to)}%"
            style.width="{(to - from).abs()}%"
          ></div>
        </div>
        <span class={direction(step.amount)}>{signed_dollars(step.amount)}</span>
      </li>
    }
    <li class="total">
      <div>"New premium"<small><RiseOrFall before={before} after={after}/></small></div>
      <span>{dollars(after)}</span>
    </li>
  </ol>
}

// The running total before and after each step, as a percentage of the way from its least to its
// most.
fn bar_edges(steps: [Step]) -> List<Int> {
  totals = List.filled_by(steps.size + 1, count => steps[..count].sum(step => step.amount).units)
  (least, most) = (totals.min() else 0, totals.max() else 0)
  totals.map(total => (total - least) * 100 / max(1, most - least))
}

pub view RiseOrFall(before: Usd, after: Usd) {
  if after == before {
    <span class="muted">"No change"</span>
  } else {
    <span class={direction(after - before)}>
      "{signed_dollars(after - before)} ({money.signed_percent(money.percent_change(before, after))})"
    </span>
  }
}

// The class that colors an amount.
pub fn direction(change: Usd) -> Literal {
  if change > 0 { "rise" } else if change < 0 { "fall" } else { "muted" }
}
