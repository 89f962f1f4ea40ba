// Turns a draft into the current rate book.
import calls { Seen }
import time
import server/backend { Tx, User }
import ../share/impact
import ../share/impact { RenewalFigures, Summary }
import ./access
import ./drafts { Version }
import ./policies
import ./roles { Role }
import ./state { State }

// All that a decision to publish rests on. `replaces` is the current book's number, or 0.
pub data Review { version: Version, replaces: Int, summary: Summary, lines: List<RenewalFigures> }

// Returns the new book's number.
export mutation publish(user: User, edit db: State, edit tx: Tx, seen: Seen<Review>) -> Int {
  spec reviewed = seen.value
  spec insured = policies.all(old db, time.date(old tx.now))
  spec preview = impact.try_rates(reviewed.version.contents.rates, insured)

  // It's published exactly when the draft, the current book and its effect are still as reviewed.
  claim succeeds
    == (tx.role >= Role.actuary.rank
      and access.draft(old db, user, reviewed.version.id) returns draft
      and draft.contents == reviewed.version.contents
      and old db.books.size() == reviewed.replaces
      and impact.summarize(preview) == reviewed.summary
      and preview.map(effect => effect.figures()) == reviewed.lines)

  // What was reviewed becomes the current book, and stops being a draft.
  claim if succeeds {
    result == reviewed.replaces + 1
      and result == db.books.size()
      and db.books.row(result)?.contents == reviewed.version.contents
      and db.drafts.row(reviewed.version.id) is none
  }

  // No premium changes until its policy renews, and no other draft is lost.
  claim identical(db.policies, old db.policies)
  claim db.drafts.differs_only_at(old db.drafts, reviewed.version.id)

  id = seen.value.version.id
  contents = access.draft_to_change(db, user, tx, id).contents
  effects = impact.try_rates(contents.rates, policies.all(db, time.date(tx.now)))
  review = Review {
    version: Version { id, contents },
    replaces: db.books.size(),
    summary: impact.summarize(effects),
    lines: effects.map(effect => effect.figures()),
  }

  seen.check_unchanged(review, message: what_changed(seen.value, review))

  number = review.replaces + 1
  db.books.insert(number, state.Book { contents, actuary_id: tx.user_id, published_at: tx.now })
  db.drafts.remove(id)
  number
}

fn what_changed(seen: Review, now: Review) -> Literal {
  if seen.replaces != now.replaces {
    "Another rate book has just been published. Check this draft against it, and publish again."
  } else if seen.version == now.version {
    "The policies have changed since you looked. Check what this draft does to them, and publish again."
  } else {
    "This draft has been edited since you saw it. Check it, and publish again."
  }
}
