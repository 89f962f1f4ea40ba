// Where the actuary edits one draft, beside what it would do.
import calls
import drafts as unsaved
import editing { Draft }
import form_state
import router
import widgets/relative_time { RelativeTime }
import ../../share/impact
import ../../src/books
import ../../src/drafts
import ../../src/policies
import ../../src/publishing { Review }
import ./draft_actions { DeleteButton, PublishButton }
import ./draft_preview { DraftPreview }
import ./form_parts { Field }
import ./layout { Shell }
import ./rate_fields { RateFields }

view DraftScreen(id: Text) at "/drafts/{id}" in Shell {
  live saved = await Server.drafts.one(id)
  live current = await Server.books.current()
  live insured = await Server.policies.list()
  live effects = impact.try_rates(@saved.version.contents.rates, @insured)
  live review = Review {
    version: @saved.version,
    replaces: @current?.number else 0,
    summary: impact.summarize(@effects),
    lines: @effects.map(effect => effect.figures()),
  }

  var draft = Draft.of(@saved.version.contents)
  live is_edited = form_state.is_dirty("draft")

  // While a figure is half typed, the preview stays with the last rates that were valid.
  live typed = calls.keep_previous(@draft.rates.value())

  task guard_edits {
    run while @is_edited

    await router.ask_before_leaving("Leave without saving this draft?")
  }

  <title>"Draft: {@saved.version.contents.name}"</title>
  <header>
    <hgroup>
      <h1>{@saved.version.contents.name}</h1>
      <p>
        <span class="badge">"Draft"</span>
        if @is_edited {
          " Your changes aren't saved yet"
        } else {
          " Saved by {@saved.edited_by} " <RelativeTime at={@saved.edited_at} is_past={true}/>
        }
      </p>
    </hgroup>
    <DeleteButton version={@saved.version}/>
    <button form="draft" class.primary={@is_edited}>"Save draft"</button>
    <PublishButton review={@review} current={@current} insured={@insured} is_edited={@is_edited}/>
  </header>
  if @current is some(book) and @saved.copied_from != book.number {
    <p class="alert">
      "This draft didn't begin from the current book, {book.name}, so it may undo that book's changes."
    </p>
  }
  <div class="workbench">
    <form
      id="draft"
      class="card"
      edits={edit @draft}
      key={id}
      data-validate-on-blur=""
      on.submit={await Server.drafts.save(id, form)}
    >
      <unsaved.Autosave name="rates"/>
      <RateFields rates={edit @draft.rates}/>
      <Field label="Name" value={edit @draft.name} required autocomplete="off"/>
      <div><label>"Note for agents" <textarea value={edit @draft.note}></textarea></label></div>
    </form>
    <div class="stack preview" class.stale={@typed.is_stale}>
      if @typed.is_stale {
        <p class="alert warning">
          "A figure is missing or out of range, or two bands overlap. This shows the last rates that were valid."
        </p>
      }
      if @typed.value is some(rates) {
        <DraftPreview rates={rates} current={@current} insured={@insured}/>
      }
    </div>
  </div>
}
