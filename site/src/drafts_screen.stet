// The actuary's drafts, and the form that starts another.
import router
import widgets/relative_time { RelativeTime }
import ../../share/impact
import ../../share/insured { Insured }
import ../../share/money { dollars, percent }
import ../../src/books { ShownBook }
import ../../src/drafts { ShownDraft }
import ../../src/policies
import ./form_parts { Field }
import ./impact_totals { Comparison, ImpactTotals, UnpricedWarning }
import ./layout { Shell }

view DraftsScreen() at "/drafts" in Shell {
  live all = await Server.drafts.list()
  live published = await Server.books.list()
  live insured = await Server.policies.list()

  <title>"Drafts"</title>
  <hgroup>
    <h1>"Drafts"</h1>
    <p>"Try new rates on the policies that are on file. Agents see nothing until you publish."</p>
  </hgroup>
  <div class="with-aside">
    if @all.is_empty() {
      <p class="empty">"There are no drafts. Start one to set new rates."</p>
    } else {
      <div class="stack">
        for draft in @all key draft.version.id {
          <DraftCard draft={draft} current={@published.first()} insured={@insured}/>
        }
      </div>
    }
    <NewDraftForm published={@published}/>
  </div>
}

// Each card has the draft's totals, so that alternatives can be compared.
view DraftCard(draft: ShownDraft, current: ShownBook?, insured: [Insured]) {
  live contents = draft.version.contents
  live effects = impact.try_rates(@contents.rates, insured)
  live summary = impact.summarize(@effects)

  <article class="card stack">
    <hgroup>
      <h2><a href="/drafts/{draft.version.id}">{@contents.name}</a></h2>
      <p>
        "Base {dollars(@contents.rates.base)} · Cap {percent(@contents.rates.cap)} · "
        "Saved by {draft.edited_by} " <RelativeTime at={draft.edited_at} is_past={true}/>
      </p>
    </hgroup>
    if not @effects.is_empty() and current is some(book) {
      <ImpactTotals summary={@summary}/>
      <Comparison summary={@summary} current={book} insured={insured}/>
    }
    <UnpricedWarning summary={@summary}/>
  </article>
}

view NewDraftForm(published: [ShownBook]) {
  <form
    class="card"
    on.submit={
      id = await Server.drafts.start(form)
      router.push("/drafts/{id}")
    }
  >
    <h2>"Start a draft"</h2>
    <Field
      label="Name"
      name="name"
      required
      autocomplete="off"
      placeholder="Such as “Summer rates”"
    />
    <label>
      "Begin from"
      <select name="copied_from">
        for book in published {
          <option value="{book.number}">
            "{book.name}{if book.number == published.size { " (current)" } else { "" }}"
          </option>
        }
        <option value="">"Flat rates"</option>
      </select>
    </label>
    <button class="primary">"Start"</button>
  </form>
}
