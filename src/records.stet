// What a store's registers and its stock log record.
import json { Json }

// No shelf holds a million of anything, so a larger number is a fault in the upload.
pub type Units = Int where 0 <= it <= 1_000_000

// Units of one product that arrived together and expire together. `slot` names the regular
// delivery that brought them, such as "morning".
pub data Batch is Json {
  id: Text,
  product: Text,
  slot: Text,
  units: Units,
  delivered_at: Moment,
  expires_at: Moment,
}

pub data Sale is Json { product: Text, units: Units, at: Moment }
pub data Discard is Json { product: Text, batch: Text, units: Units, at: Moment }

// All that one store recorded about one product, in any order. The `units` of an opening batch are
// those that were left when the period began, and `counted` is the count at its end.
pub data ProductRecords {
  opening: List<Batch> = [],
  deliveries: List<Batch> = [],
  sales: List<Sale> = [],
  discards: List<Discard> = [],
  withdrawals: List<Moment> = [],
  counted: Units? = none,
}
