// What each policy would pay at renewal. A row opens the steps that explain it.
import browser
import fields
import icons { Icon }
import locale
import extra/data_table { DataTable, FilterOption }
import widgets/dialog
import ../../share/explanation { explain }
import ../../share/impact { Effect, Outcome }
import ../../share/money { Usd, dollars }
import ../../share/rates { Construction, Rates }
import ./form_parts { DialogHeading }
import ./impact_download { as_csv }
import ./ledgers { RiseOrFall, Waterfall }
import ./no_price { NoPriceNotice }
import ./policy_parts { construction_options }

data EffectRow {
  number: Int,
  name: Text,
  construction: Construction,
  age: Int,
  outcome: Outcome,
  is_capped: Bool,
  before: Usd,
  after: Usd?,
  change: Usd?,
}

EffectRow is fields.Fields

fn EffectRow.new(effect: Effect) -> EffectRow {
  (policy, next) = (effect.policy, effect.price())
  EffectRow {
    number: policy.number,
    name: policy.name,
    construction: policy.price.rating.home.construction,
    age: policy.price.rating.age + 1,
    outcome: effect.outcome(),
    is_capped: next is some(price) and price.held_back() > 0,
    before: policy.price.premium,
    after: next?.premium,
    change: next.map(it => it.premium - policy.price.premium),
  }
}

fn columns() -> List<data_table.Column> {
  outcomes = Outcome.all.map(outcome => FilterOption { value: outcome.name, label: outcome.label })
  [
    data_table.column("name", "Policyholder", cell_class: "wrap"),
    data_table.column(
      "construction",
      "Construction",
      options: construction_options(),
      hidden: true,
    ),
    data_table.column("outcome", "Outcome", options: outcomes, cell_class: "card-top"),
    data_table.column("before", "Now"),
    data_table.column("after", "At renewal"),
    data_table.column("change", "Change"),
  ]
}

pub view ImpactTable(rates: Rates, effects: [Effect]) {
  live rows = effects.map(effect => EffectRow(effect))
  live table = data_table.table(@rows, row => "{row.number}", columns(), default_sort: "-change")
  var opened: Int? = none

  <DataTable table={@table} label="Premiums at renewal">
    view cell(row, field) {
      <EffectCell row={row} field={field} on.open={@opened = row.number}/>
    }
    view buttons() {
      <button
        class="icon"
        aria-label="Download every row"
        data-tip="Download every row"
        on.click={Files.download(File([as_csv(effects)], "renewals.csv"))}
      >
        <Icon name={icons.download}/>
      </button>
    }
  </DataTable>
  if effects.first_where(it => it.policy.number == @opened) is some(effect) {
    <Explanation rates={rates} effect={effect} on.close={@opened = none}/>
  }
}

view EffectCell(row: EffectRow, field: Str, on.open) {
  match field {
    "name" => {
      <button class="link" on.click={on.open()}>{row.name}</button>
      <small class="second-line">"{row.construction.label}, turning {row.age}"</small>
    }
    "construction" => "{row.construction.label}"
    "outcome" => {
      <span class.danger={row.outcome is :no_price}>"{row.outcome.label} "</span>
      if row.is_capped { <span class="badge warning">"Capped"</span> }
    }
    "before" => "{dollars(row.before)}"
    "after" => if row.after is some(after) { "{dollars(after)}" }
    else => if row.after is some(after) { <RiseOrFall before={row.before} after={after}/> }
  }
}

view Explanation(rates: Rates, effect: Effect, on.close) {
  live policy = effect.policy

  <dialog.Dialog aria-label="{@policy.name}'s renewal" class="review" on.close={on.close()}>
    <div class="stack">
      <hgroup>
        <DialogHeading>{@policy.name}</DialogHeading>
        <p>
          "Policy {@policy.number} · {@policy.address} · Renews {locale.date(@policy.renews_on)}"
        </p>
      </hgroup>
      match effect.offer {
        :priced(next) => <Waterfall
          before={@policy.price.premium}
          steps={explain(rates, @policy.price, next)}
          after={next.premium}
        />
        :unpriced(no_price) => <NoPriceNotice reason={no_price.reason()}/>
      }
      <div class="row"><button class="end" on.click={on.close()}>"Close"</button></div>
    </div>
  </dialog.Dialog>
}
