// Every policy on file, with those that need renewing first.
import fields
import locale
import time { Date }
import extra/data_table { DataTable, FilterOption, Query }
import ../../share/cover { Status }
import ../../share/insured { Insured }
import ../../share/money { Usd, dollars }
import ../../share/rates { Construction }
import ../../src/account
import ../../src/books
import ../../src/policies
import ./layout { Shell }
import ./no_price { NoBookYet }
import ./policy_parts { StatusBadge, construction_options }

data PolicyRow {
  number: Text,
  name: Text,
  address: Text,
  construction: Construction,
  year_built: Text,
  status: Status,
  renews_on: Date?,
  premium: Usd,
}

PolicyRow is fields.Fields

fn PolicyRow.new(policy: Insured) -> PolicyRow {
  PolicyRow {
    number: "{policy.number}",
    name: policy.name,
    address: policy.address,
    construction: policy.price.rating.home.construction,
    year_built: "{policy.price.rating.home.year_built}",
    status: policy.status,
    renews_on: if policy.status.is_active() { policy.renews_on } else { none },
    premium: policy.price.premium,
  }
}

fn columns() -> List<data_table.Column> {
  statuses = Status.all.map(status => FilterOption { value: status.name, label: status.label })
  [
    data_table.column("name", "Policyholder", cell_class: "wrap", also_shows: [
      "address", "number",
    ]),
    data_table.column("construction", "Construction", options: construction_options()),
    data_table.column("year_built", "Built"),
    data_table.column("status", "Status", options: statuses, cell_class: "card-top"),
    data_table.column("renews_on", "Renews"),
    data_table.column("premium", "Premium"),
  ]
}

view PoliciesScreen(
  edit search: Text = "",
  edit filter: Text = "",
  edit sort: Text = "",
  edit page: Int = 1,
  edit page_size: Int = 25,
) at "/" in Shell {
  live me = await Server.account.me()
  live all = await Server.policies.list()
  live current = await Server.books.current()
  live rows = @all.map(policy => PolicyRow(policy))
  live query = Query {
    search: @search,
    filter: @filter,
    sort: @sort,
    page: @page,
    page_size: @page_size,
  }

  live table = data_table.table(
    @rows,
    row => row.number,
    columns(),
    @query,
    default_sort: "renews_on",
    on.query: (@search, @filter, @sort, @page, @page_size) = value.parts(),
  )

  <title>"Policies"</title>
  <header>
    <h1>"Policies"</h1>
    if @current is not none {
      if @me.role is :actuary { <a class="button" href="/policies/import">"Import…"</a> }
      <a class="button primary" href="/quote">"New quote"</a>
    }
  </header>
  if @current is none {
    <NoBookYet/>
  } else if @all.is_empty() {
    <p class="empty">"No policies yet. Each quote that an agent saves will be listed here."</p>
  } else {
    <PolicyTotals active={@all.filter(policy => policy.status.is_active())}/>
    <DataTable table={@table} label="Policies" cell={PolicyCell}/>
  }
}

view PolicyTotals(active: [Insured]) {
  live overdue = active.count(policy => policy.status is :overdue)
  live capped = active.count(policy => policy.price.held_back() > 0)

  <dl class="stats">
    <div><dt>"Active policies"</dt><dd>{active.size.with_commas()}</dd></div>
    <div>
      <dt>"Yearly premiums"</dt><dd>{dollars(active.sum(policy => policy.price.premium))}</dd>
    </div>
    <div>
      <dt>"To renew"</dt>
      <dd>{(active.count(policy => policy.status is :due) + @overdue).with_commas()}</dd>
      if @overdue > 0 { <dd class="danger">"{@overdue} overdue"</dd> }
    </div>
    <div>
      <dt>"Held back by caps"</dt>
      <dd>{dollars(active.sum(policy => policy.price.held_back()))}</dd>
      <dd>"On {@capped.with_noun("policy", "policies")}"</dd>
    </div>
  </dl>
}

view PolicyCell(row: PolicyRow, field: Text) {
  match field {
    "name" => {
      <a class="row-link" href="/policies/{row.number}">{row.name}</a>
      <small class="second-line">"{row.number} · {row.address}"</small>
    }
    "construction" => "{row.construction.label}"
    "year_built" => "{row.year_built}"
    "status" => <StatusBadge status={row.status}/>
    "renews_on" => if row.renews_on is some(day) { "{locale.date(day)}" }
    else => "{dollars(row.premium)}"
  }
}
