// A draft's effect on each policy, as a CSV for the actuary to download.
import csv
import time { Date }
import ../../share/impact { Effect }
import ../../share/money { Usd }

data DownloadRow {
  policy: Int,
  policyholder: Text,
  address: Text,
  construction: Text,
  year_built: Int,
  renews_on: Date,
  outcome: Text,
  premium_now: Usd,
  full_price: Usd?,
  premium_at_renewal: Usd?,
}

DownloadRow is csv.Csv

pub fn as_csv(effects: [Effect]) -> Text {
  var writer = csv.Writer.for_people(',')
  writer.write_header<DownloadRow>()
  for effect in effects { writer.write_record(DownloadRow(effect)) }

  // Excel needs the byte-order mark to read accents.
  "\u{feff}{writer.take_text()}"
}

fn DownloadRow.new(effect: Effect) -> DownloadRow {
  (policy, next) = (effect.policy, effect.price())
  DownloadRow {
    policy: policy.number,
    policyholder: policy.name,
    address: policy.address,
    construction: policy.price.rating.home.construction.label,
    year_built: policy.price.rating.home.year_built,
    renews_on: policy.renews_on,
    outcome: effect.outcome().label,
    premium_now: policy.price.premium,
    full_price: next?.rating.full_price(),
    premium_at_renewal: next?.premium,
  }
}
