// What a trader reports about one sale.
import time { Date }
import ./units { Amount, Milligrams, Quantity }

pub type Side = sold | bought

// `counterparty` is the member id of the trader on the other side, if the report names one.
pub data Report {
  side: Side,
  quantity: Quantity,
  measure: Text,
  amount: Amount,
  counterparty: Text?,
}

// A report whose measure has been converted to weight.
pub data Weighed {
  trader: Text,
  side: Side,
  counterparty: Text?,
  weight: Milligrams,
  amount: Amount,
}

// One product at one market on one day, which gets a price for each of its tiers. The order of the
// fields keeps its history together.
pub data Lot { market: Text, product: Text, day: Date }
pub Lot is Ordered

// A report's lot, its author's member id, and its own id.
pub type ReportKey = (Lot, Text, Text)
