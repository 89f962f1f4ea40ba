// Where an actuary chooses a spreadsheet of existing policies, checks it and imports it.
import browser
import calls { Seen }
import icons { Icon }
import router
import uploads
import widgets/toasts
import ../../share/money { dollars }
import ../../share/rates { Construction }
import ../../share/sheet_format { Column, max_bytes, max_policies, too_large }
import ../../src/account
import ../../src/books
import ../../src/imports
import ../../src/verdicts { Preview }
import ./import_table { ImportTable }
import ./layout { Shell }
import ./no_price { NoBookYet }

// A sheet's text is kept, so that what's looked at again is what was chosen.
data Sheet { id: Int, name: Text, text: Text }

// This outlasts the screen, so that it's still here after a look at a policy that a row links to.
var chosen: Sheet? = none

view ImportScreen() at "/policies/import" in Shell {
  live me = await Server.account.me()
  live current = await Server.books.current()

  <title>"Import policies"</title>
  <hgroup>
    <h1>"Import policies"</h1>
    <p>
      "Put existing policies on file at what they really pay. Nothing is saved until you confirm."
    </p>
  </hgroup>
  if @me.role is not :actuary {
    <p class="empty">"Only an actuary can import policies."</p>
  } else if @current is none {
    <NoBookYet/>
  } else {
    <Importer/>
  }
}

view Importer() {
  var problem: Text? = none

  action choose(files: List<File>) {
    restart if running

    file = files.first() else return
    (@chosen, @problem) = (none, none)
    if Files.size(file) > max_bytes {
      @problem = too_large
    } else if await Files.read_text(file) is some(text) {
      @chosen = Sheet { id: Random.below(1 << 50), name: Files.name(file), text }
    } else {
      @problem = "This file can't be read as UTF-8 text. In Excel, save it as “CSV UTF-8”."
    }
  }

  <div class="stack">
    <uploads.DropZone class="row" on.files={choose(value)}>
      <uploads.FileButton
        accept=".csv,text/csv"
        multiple={false}
        class.primary={@chosen is none}
        on.files={choose(value)}
      >
        <Icon name={icons.upload}/>"Choose a sheet"
      </uploads.FileButton>
      <button class="ghost" on.click={Files.download(File([template()], "policies.csv"))}>
        <Icon name={icons.download}/>"Download a template"
      </button>
    </uploads.DropZone>
    if @problem is some(reason) { <p class="alert danger" role="alert">{reason}</p> }
    if @chosen is some(sheet) {
      <SheetReview sheet={sheet} key={sheet.id} on.refuse={(@chosen, @problem) = (none, value)}/>
    } else {
      <ColumnGuide/>
    }
  </div>
}

// It has no sample row, which could be imported by mistake. The byte-order mark keeps it in UTF-8
// when Excel saves it.
fn template() -> Text {
  "\u{feff}{Column.all.map(column => "{column.name}").join(",")}\r\n"
}

view ColumnGuide() {
  <p>
    "Save the sheet as a UTF-8 CSV, of at most {max_policies.with_commas()} policies and 5 MB. "
    "Its header names these columns, in any order. Any others are ignored."
  </p>
  <ul class="list">
    for column in Column.all key column {
      <li><div>{column.name}<small>{column.hint}</small></div></li>
    }
  </ul>
  <p class="muted">
    "The construction types are {Construction.all.map(kind => "{kind.label}").join(", ")}."
  </p>
}

view SheetReview(sheet: Sheet, on.refuse: Text) {
  // This isn't a live query, which would send the whole sheet every two seconds, and could change a
  // verdict just before a press.
  var shown: Preview? = none

  task first_look {
    @shown = await Server.imports.preview(sheet.text) catch refusal {
      await on.refuse(refusal.message)
      return
    }
  }

  fn confirm(preview: Preview) {
    // allow(unchecked-edit): only a refused press changes the preview, and that says so.
    first = await Server.imports.confirm(Seen.of(preview)) catch refusal {
      if refusal.code == "changed_elsewhere" { @shown = await Server.imports.preview(sheet.text) }
      fail refusal
    }

    toasts.show(imported_as(first, ready_count(preview)), kind: :success)
    @chosen = none
    router.push("/")
  }

  <hgroup><h2>{sheet.name}</h2></hgroup>
  if @shown is some(preview) {
    <Counts preview={preview}/>
    <form on.submit={await confirm(preview)}>
      if ready_count(preview) == 0 {
        <p class="alert">"No row is ready, so there's nothing to confirm."</p>
      } else {
        <div class="row">
          <button class="primary">
            "Import {ready_count(preview).with_noun("policy", "policies")}"
          </button>
        </div>
      }
    </form>
    <ImportTable lines={preview.lines}/>
  } else {
    <p class="muted" role="status">"Checking each row…"</p>
  }
}

fn ready_count(preview: Preview) -> Int { preview.lines.count(line => line.verdict is :ready(_)) }

fn imported_as(first: Int, count: Int) -> Text {
  if count == 1 { return "Policy {first} has been imported." }
  "Policies {first} to {first + count - 1} have been imported."
}

view Counts(preview: Preview) {
  live lines = preview.lines
  live warned = @lines.count(line => line.verdict is :ready(warnings) and not warnings.is_empty())
  live total = @lines.sum(line => {
    if line.verdict is :ready(_) and line.row.cells is :valid(entry) { entry.premium } else { 0 }
  })

  <dl class="stats">
    <div>
      <dt>"Ready"</dt>
      <dd>{ready_count(preview).with_commas()}</dd>
      if @warned > 0 {
        <dd class="warning">"{@warned.with_commas()} with a warning"</dd>
      }
    </div>
    <div><dt>"Ready premiums"</dt><dd>{dollars(@total)}</dd></div>
    <div>
      <dt>"Refused"</dt>
      <dd>{@lines.count(line => line.verdict is :refused(_)).with_commas()}</dd>
    </div>
    <div>
      <dt>"Already imported"</dt>
      <dd>{@lines.count(line => line.verdict is :already_imported(_)).with_commas()}</dd>
    </div>
  </dl>
}
