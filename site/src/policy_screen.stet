// One policy, with how each year's premium was worked out.
import locale
import ../../share/cover { renewal_date }
import ../../share/money { dollars }
import ../../src/account
import ../../src/policies { Corrected, PolicyFile, Year }
import ./layout { Shell }
import ./ledgers { Imported, Waterfall, Worksheet }
import ./policy_actions { PolicyActions }
import ./policy_parts { StatusBadge }

view PolicyScreen(number: Int) at "/policies/{number}" in Shell {
  live me = await Server.account.me()
  live file = await Server.policies.one(number)

  <title>"Policy {number}"</title>
  <header>
    <hgroup>
      <h1>{@file.holder.name}</h1>
      <p>"Policy {number} · {@file.holder.address} " <StatusBadge status={@file.status}/></p>
    </hgroup>
    if @me.role is :agent { <PolicyActions file={@file}/> }
    if @me.role is :agent and @file.status.renewal_problem() is none {
      <a class="button primary" href="/policies/{number}/renewal">"Renew…"</a>
    } else if @file.status.is_active() {
      <a class="button" href="/policies/{number}/renewal">"Preview next renewal"</a>
    }
  </header>
  if @file.canceled is some(canceled) {
    <p class="alert">
      "{canceled.agent} canceled this policy on {locale.moment_date(canceled.at)}."
    </p>
  }
  <Facts file={@file}/>
  <YearOfCover year={@file.latest}/>
  for year in @file.earlier.reversed() { <YearOfCover year={year}/> }
  if not @file.corrections.is_empty() { <Corrections entries={@file.corrections}/> }
}

view Facts(file: PolicyFile) {
  live home = file.latest.price.rating.home

  <dl class="stats">
    <div><dt>"Latest premium"</dt><dd>{dollars(file.latest.price.premium)}</dd></div>
    <div><dt>"Construction"</dt><dd>{@home.construction.label}</dd></div>
    <div><dt>"Year built"</dt><dd>"{@home.year_built}"</dd></div>
  </dl>
}

view YearOfCover(year: Year) {
  <section class="year">
    <hgroup>
      <h2>"{locale.date(year.starts)} to {locale.date(renewal_date(year.starts))}"</h2>
      <p>
        if year.price.is_imported {
          "Imported"
        } else {
          "Priced from " <a href="/rates?number={year.book}">{year.book_name}</a> ", and saved"
        }
        " by {year.agent} on {locale.moment_date(year.saved_at)}"
      </p>
    </hgroup>
    <div class="halves">
      if year.price.is_imported {
        <div class="card"><h3>"What was imported"</h3><Imported price={year.price}/></div>
      } else {
        <div class="card"><h3>"How it's priced"</h3><Worksheet price={year.price}/></div>
      }
      if year.premium_before is some(before) {
        <div class="card">
          <h3>"Why it changed"</h3>
          <Waterfall before={before} steps={year.steps} after={year.price.premium}/>
        </div>
      }
    </div>
  </section>
}

view Corrections(entries: [Corrected]) {
  <section>
    <h2>"Corrections"</h2>
    <ul class="list corrections">
      for i, entry in entries key entries.size - i {
        <li>
          <div>
            <Replaced label="Name" was={entry.was.name} now={entry.now.name}/>
            <Replaced label="Address" was={entry.was.address} now={entry.now.address}/>
            <small>"Corrected by {entry.agent} on {locale.date_time(entry.at)}"</small>
          </div>
        </li>
      }
    </ul>
  </section>
}

view Replaced(label: Str, was: Str, now: Str) {
  if was != now { <div class="replaced">"{label}: “{was}” → “{now}”"</div> }
}
