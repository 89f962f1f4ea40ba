// The buttons that delete or publish a draft.
import calls { Seen }
import router
import widgets/dialog
import widgets/toasts
import ../../share/insured { Insured }
import ../../src/books { ShownBook }
import ../../src/drafts { Version }
import ../../src/publishing { Review }
import ./differences { Differences }
import ./form_parts { DialogHeading }
import ./impact_totals { Comparison, UnpricedWarning }
import ./ledgers { RiseOrFall }

pub view DeleteButton(version: Version) {
  live decision = calls.deciding_on(version)

  <button
    class="ghost"
    on.click={
      if await dialog.confirm(
        "Delete {version.contents.name}?",
        accept: "Delete it",
        is_destructive: true,
      ) {
        await Server.drafts.delete(@decision.seen)
        router.push("/drafts")
      }
    }
  >
    "Delete"
  </button>
}

// Only what has been saved can be published, so this is off while there are edits.
pub view PublishButton(review: Review, current: ShownBook?, insured: [Insured], is_edited: Bool) {
  var is_reviewing = false

  // In the dialog, this would miss a change from just before that opened.
  live decision = calls.deciding_on(review)

  <button class.primary={not is_edited} disabled={is_edited} on.click={@is_reviewing = true}>
    "Publish…"
  </button>
  if @is_reviewing {
    <PublishDialog
      seen={@decision.seen}
      current={current}
      insured={insured}
      on.close={@is_reviewing = false}
    />
  }
}

view PublishDialog(seen: Seen<Review>, current: ShownBook?, insured: [Insured], on.close) {
  live name = seen.value.version.contents.name
  live summary = seen.value.summary

  <dialog.Dialog aria-label="Publish {@name}" class="review" on.close={on.close()}>
    <form
      on.submit={
        _ = await Server.publishing.publish(seen)
        toasts.show("{@name} is now the current rate book.", kind: :success)
        router.push("/rates")
      }
    >
      <DialogHeading>"Publish {@name}?"</DialogHeading>
      <p>
        "Agents will quote from it at once, and it can never be edited. No premium changes until its policy renews."
      </p>
      if current is some(book) {
        <div>
          <h3>"Changes from {book.name}"</h3>
          <Differences was={book.rates} now={seen.value.version.contents.rates}/>
        </div>
        <p class="verdict">
          "At renewal, {@summary.rising} would pay more, {@summary.falling} less and {@summary.staying} the same. In all: "
          <RiseOrFall before={@summary.before} after={@summary.after}/>
        </p>
        <Comparison summary={@summary} current={book} insured={insured}/>
      }
      <UnpricedWarning summary={@summary}/>
      <footer>
        <button type="button" on.click={on.close()}>"Not yet"</button>
        <button class="primary">"Publish"</button>
      </footer>
    </form>
  </dialog.Dialog>
}
