import time { Date }
import ./cover { Status }
import ./renewal { Price }

// A policy without its history. `price` is that of its latest year.
pub data Insured {
  key number: Int,
  name: Text,
  address: Text,
  status: Status,
  renews_on: Date,
  price: Price,
}
