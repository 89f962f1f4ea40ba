// Puts existing policies on file at what they really pay. That sets prices, so it's for actuaries.
import time
import server/backend { Now, Staff }
import ./sheet
import ./state { State }
import ./verdicts
import ./verdicts { Preview }

export query preview(_: Staff, db: State, now: Now, text: Text) -> Preview {
  verdicts.preview(db, sheet.read_rows(text), time.date(now))
}
