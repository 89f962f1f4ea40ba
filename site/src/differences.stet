// Lists how one set of rates differs from another.
import ../../share/money { dollars, percent }
import ../../share/rates { Construction, Multiplier, Rates, ages_label, minimum_label }

data Difference { key subject: Text, was: Text, now: Text }

pub view Differences(was: Rates, now: Rates) {
  live found = differences(was, now)

  if @found.is_empty() { <p class="muted">"The rates are the same."</p> }
  <ul class="list differences">
    for difference in @found {
      <li>
        <div>{difference.subject}</div>
        <span class="number">"{difference.was} → {difference.now}"</span>
      </li>
    }
  </ul>
}

fn differences(was: Rates, now: Rates) -> List<Difference> {
  var all: List<Difference> = [
    Difference { subject: "Base price", was: dollars(was.base), now: dollars(now.base) },
    Difference { subject: "Renewal cap", was: percent(was.cap), now: percent(now.cap) },
    Difference {
      subject: "Minimum premium",
      was: minimum_label(was.minimum),
      now: minimum_label(now.minimum),
    },
  ]

  for (youngest, oldest) in age_spans(was, now) {
    all.push(
      compare(
        ages_label(youngest, oldest),
        was.band_for(youngest)?.multiplier,
        now.band_for(youngest)?.multiplier,
      )
    )
  }

  for kind in Construction.all {
    all.push(compare(kind.label, was.multiplier_for(kind), now.multiplier_for(kind)))
  }

  all.filter(difference => difference.was != difference.now)
}

fn compare(subject: Str, was: Multiplier?, now: Multiplier?) -> Difference {
  Difference { subject, was: multiplier_text(was), now: multiplier_text(now) }
}

fn multiplier_text(multiplier: Multiplier?) -> Text { percent(multiplier else return "no price") }

// Cuts the ages wherever a band of either book begins or ends, since the two may not line up.
fn age_spans(was: Rates, now: Rates) -> List<(Int, Int?)> {
  var cuts = Set<Int>()
  for band in was.ages + now.ages {
    cuts.add(band.youngest)
    if band.oldest is some(oldest) { cuts.add(oldest + 1) }
  }

  starts = cuts.keys().sorted()
  List.filled_by(starts.size, i => (starts[i], starts.get(i + 1).map(next => next - 1)))
}
