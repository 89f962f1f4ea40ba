// The actuary's drafts, and the form that starts another.
import router
import widgets/relative_time { RelativeTime }
import ../../share/money { dollars, percent }
import ../../src/books { Book }
import ../../src/drafts { ShownDraft }
import ./layout { Field, Shell }

view DraftsScreen() at "/drafts" in Shell {
  live all = await Server.drafts.list()
  live published = await Server.books.list()

  <title>"Drafts"</title>
  <hgroup>
    <h1>"Drafts"</h1>
    <p>"Try new rates on the policies that are on file. Agents see nothing until you publish."</p>
  </hgroup>
  <div class="with-aside">
    if @all.is_empty() {
      <p class="empty">"There are no drafts. Start one to set new rates."</p>
    } else {
      <ul class="list drafts">
        for draft in @all key draft.version.id { <DraftRow draft={draft}/> }
      </ul>
    }
    <NewDraftForm published={@published}/>
  </div>
}

view DraftRow(draft: ShownDraft) {
  live contents = draft.version.contents

  <li>
    <div>
      <a href="/drafts/{draft.version.id}">{@contents.name}</a>
      <small>
        "Saved by {draft.edited_by} " <RelativeTime at={draft.edited_at} is_past={true}/>
      </small>
    </div>
    <span class="muted">
      "Base {dollars(@contents.rates.base)}, cap {percent(@contents.rates.cap)}"
    </span>
  </li>
}

view NewDraftForm(published: [Book]) {
  <form
    class="card"
    on.submit={
      id = await Server.drafts.start(form)
      router.push("/drafts/{id}")
    }
  >
    <h2>"Start a draft"</h2>
    <Field
      label="Name"
      name="name"
      required
      autocomplete="off"
      placeholder="Such as “Summer rates”"
    />
    <label>
      "Begin from"
      <select name="copied_from">
        for book in published {
          <option value="{book.number}">
            "{book.name}{if book.number == published.size { " (current)" } else { "" }}"
          </option>
        }
        <option value="">"Flat rates"</option>
      </select>
    </label>
    <button class="primary">"Start"</button>
  </form>
}
