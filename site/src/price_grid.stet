// A book's full price for every age band and construction type, shaded from cheapest to dearest.
import fields
import extra/data_table
import ../../share/money { Usd, dollars, percent }
import ../../share/pricing { price_of }
import ../../share/rates { Construction, Multiplier, Rates }

data BandRow { ages: Text, multiplier: Multiplier }
BandRow is fields.Fields

pub view PriceGrid(rates: Rates) {
  live rows = rates.ages
    .sorted_by(band => band.youngest)
    .map(band => BandRow { ages: band.label(), multiplier: band.multiplier })
  live table = data_table.table(@rows, row => row.ages, columns(rates))
  live prices = all_prices(rates)

  <data_table.Table
    table={@table}
    label="Full yearly prices"
    cards={false}
    class="price-grid pin-first"
  >
    view cell(row, field) {
      if Construction.from_name(field) is some(kind)
          and rates.multiplier_for(kind) is some(multiplier) {
        price = price_of(rates.base, row.multiplier, multiplier, rates.minimum)
        <span class="shaded" style.--shade="{shade(price, @prices)}%">{dollars(price)}</span>
      } else {
        "{row.ages}" <small class="second-line">"× {percent(row.multiplier)}"</small>
      }
    }
  </data_table.Table>
}

fn columns(rates: Rates) -> List<data_table.Column> {
  var all: List<data_table.Column> = [data_table.column("ages", "Age", sortable: false)]
  for kind in Construction.all {
    label: Text = "{kind.label}\n× {percent(rates.multiplier_for(kind) else continue)}"
    all.push(data_table.column(kind.name, label, numeric: true, has_data: false))
  }

  all
}

fn all_prices(rates: Rates) -> List<Usd> {
  multipliers = rates.constructions.filter_map(row => row.multiplier)
  rates.ages.flat_map(
    band => multipliers.map(
      multiplier => price_of(rates.base, band.multiplier, multiplier, rates.minimum)
    )
  )
}

// Gives 0 for the lowest of the prices, and 100 for the highest.
fn shade(price: Usd, prices: [Usd]) -> Int {
  (lowest, highest) = (prices.min() else price, prices.max() else price)
  (price - lowest).units * 100 / max(1, (highest - lowest).units)
}
