// A bar chart of how many premiums would move by how much.
import ../../share/impact { Effect }
import ../../share/money { Usd }
import ../../share/pricing { Premium }
import ./ledgers { direction }

// Each bar is five points wide, and the outermost take everything beyond them too.
const points_per_bar = 5
const bars_per_side = 4

// `place` counts from the bar for no change, and is negative for falls.
data Bar { key place: Int, count: Int = 0, capped: Int = 0 }

pub view SpreadChart(effects: [Effect]) {
  live bars = count_into_bars(effects)
  live tallest = max(1, @bars.map(bar => bar.count).max() else 0)

  <figure>
    <ol class="spread" aria-label="Policies by their change at renewal">
      for bar in @bars {
        <li>
          <div class="column {direction(Usd(bar.place))}">
            <span>"{bar.count}"</span>
            <div class="bar" style.height="{bar.count * 80 / @tallest}%">
              <div class="hatched" style.height="{bar.capped * 100 / max(1, bar.count)}%"></div>
            </div>
          </div>
          <small>{label(bar.place)}</small>
        </li>
      }
    </ol>
    <figcaption>
      "Policies by their change at renewal. Stripes mark those that the cap holds back."
    </figcaption>
  </figure>
}

fn count_into_bars(effects: [Effect]) -> List<Bar> {
  var bars = List.filled_by(2 * bars_per_side + 1, i => Bar { place: i - bars_per_side })
  for effect in effects {
    price = effect.price() else continue
    edit bar = bars[place_of(effect.policy.price.premium, price.premium) + bars_per_side]
    bar.count += 1
    if price.held_back() > 0 { bar.capped += 1 }
  }

  bars
}

// A change of exactly 10% goes in the bar that ends there, so a 10% cap leaves the next one empty.
fn place_of(before: Premium, after: Premium) -> Int {
  distance = ((after - before).units.abs() * 100).ceil_div(before.units * points_per_bar)
  if after < before { -min(distance, bars_per_side) } else { min(distance, bars_per_side) }
}

fn label(place: Int) -> Text {
  if place == 0 { return "No change" }
  (way, outer) = (if place < 0 { "Down" } else { "Up" }, place.abs() * points_per_bar)
  inner = outer - points_per_bar
  if place.abs() == bars_per_side { "{way}\n>{inner}%" } else { "{way}\n{inner}–{outer}%" }
}
