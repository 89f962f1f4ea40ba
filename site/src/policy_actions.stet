// What an agent can do to a policy, besides renewing it.
import calls
import editing
import editing { Draft }
import widgets/dialog
import ../../src/policies { PolicyAsSeen, PolicyFile }
import ./form_parts { Field }

pub view PolicyActions(file: PolicyFile) {
  live decision = calls.deciding_on(PolicyAsSeen {
    number: file.number,
    holder: file.holder,
    starts: file.latest.starts,
  })

  var is_correcting = false

  <button class="ghost" on.click={@is_correcting = true}>"Correct details"</button>
  if file.status.is_active() {
    <button
      class="ghost"
      on.click={
        if await confirm_canceling(file.holder.name) {
          await Server.policies.cancel(@decision.seen)
        }
      }
    >
      "Cancel policy"
    </button>
  }
  if @is_correcting {
    <HolderEditor file={file} on.close={@is_correcting = false}/>
  }
}

fn confirm_canceling(name: Str) -> Bool {
  await dialog.confirm(
    "Cancel {name}'s policy?",
    detail: "It stays on file, but can never be renewed. This can't be undone.",
    accept: "Cancel it",
    decline: "Keep it",
    is_destructive: true,
  )
}

view HolderEditor(file: PolicyFile, on.close) {
  var draft = Draft.of(file.holder)

  <dialog.Dialog aria-label="Correct the details" on.close={on.close()}>
    <form
      edits={edit @draft}
      key={file.number}
      on.submit={
        await Server.policies.correct(file.number, form)
        on.close()
      }
    >
      <h2>"Correct the details"</h2>
      <OneLineField
        label="Name"
        saved={file.holder.name}
        text={@draft.name.text()}
        on.retype={editing.enter(edit @draft.name, value)}
        form-part={edit @draft.name}
      />
      <OneLineField
        label="Address"
        saved={file.holder.address}
        text={@draft.address.text()}
        on.retype={editing.enter(edit @draft.address, value)}
        form-part={edit @draft.address}
      />
      <p class="muted">"This doesn't change the premium. A different home needs a new quote."</p>
      <footer>
        <button type="button" on.click={on.close()}>"Close"</button>
        <button class="primary">"Save"</button>
      </footer>
    </form>
  </dialog.Dialog>
}

// Imported text may have line breaks, which a field would drop, so this shows each as a space. If
// what's typed reads as the saved text did, it gives that, which then isn't listed as corrected.
view OneLineField(label: Str, saved: Str, text: Str, on.retype: Text, ...input) {
  <Field
    label={label}
    value={on_one_line(text)}
    on.input={on.retype(if value == on_one_line(saved) { saved } else { value })}
    required
    autocomplete="off"
    ...
  />
}

fn on_one_line(text: Str) -> Text {
  var line = ""
  for character in text.replace("\r\n", "\n").chars {
    is_break = character is '\n'..='\r' | '\u{85}' | '\u{2028}' | '\u{2029}'
    line.push_char(if is_break { ' ' } else { character })
  }

  line
}
