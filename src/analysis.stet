// Turns one store's records into its findings, for each product and each delivery slot.
import ./calendar { Period }
import ./demand { Profile, Shape }
import ./ledger { Balance, Ledger }
import ./records { ProductRecords }
import ./sellouts { Loss, Sellout }
import ./shelf { Stretch }

// What became of the batches of one delivery slot. `expired` is the units that passed their expiry
// time with no record of a sale or a discard.
pub data SlotFindings {
  slot: Text,
  earliest_hour: Int,
  opening: Int = 0,
  delivered: Int = 0,
  sold: Int = 0,
  discarded: Int = 0,
  expired: Int = 0,
  sellouts: Int = 0,
  loss: Loss,
}

pub fn SlotFindings.waste(self) -> Int { @discarded + @expired }

pub data ProductFindings {
  product: Text,
  balance: Balance,
  slots: List<SlotFindings>,
  sellouts: List<Sellout>,
  loss: Loss,
  unclear: Duration,
}

pub data Findings { period: Period, products: List<ProductFindings>, slots: List<SlotFindings> }

// Adds up the parts that have the same slot, and lists the slots in the order of the day.
fn total_by_slot(parts: [SlotFindings]) -> List<SlotFindings> {
  var totals = Map<Text, SlotFindings>()
  for part in parts {
    edit total = totals.get(part.slot) else {
      totals[part.slot] = part
      continue
    }

    total.earliest_hour = min(total.earliest_hour, part.earliest_hour)
    total.opening += part.opening
    total.delivered += part.delivered
    total.sold += part.sold
    total.discarded += part.discarded
    total.expired += part.expired
    total.sellouts += part.sellouts
    total.loss.add(part.loss)
  }

  totals.values().sorted_by(total => (total.earliest_hour, total.slot[..]))
}

fn slots_of(ledger: Ledger, found: [Sellout], period: Period) -> List<SlotFindings> {
  var slots = total_by_slot(ledger.lots.map(lot => {
    is_opening = lot.batch.delivered_at < period.start
    SlotFindings {
      slot: lot.batch.slot,
      earliest_hour: period.hour_kind(lot.batch.delivered_at) % 24,
      opening: if is_opening { lot.batch.units } else { 0 },
      delivered: if is_opening { 0 } else { lot.batch.units },
      sold: lot.sold(),
      discarded: lot.discarded(),
      expired: if lot.batch.expires_at < period.end { lot.left } else { 0 },
      loss: Loss.new(),
    }
  }))

  for sellout in found {
    edit slot = slots.first_where(each => each.slot == sellout.slot)
      else panic("a sellout has the slot of one of its product's batches")
    slot.sellouts += 1
    slot.loss.add(sellout.loss)
  }

  slots
}

// What's kept of a product until the shape of the whole store's day is known.
data Rebuilt {
  product: Text,
  ledger: Ledger,
  balance: Balance,
  profile: Profile,
  sold_out: List<Stretch>,
  unclear: Duration,
}

fn rebuild(product: Str, records: ProductRecords, period: Period) -> Rebuilt {
  (book, balance) = ledger.reconcile(records)
  history = shelf.history(records, book, period)
  var unclear = 0s
  for stretch in history {
    if stretch.state is :unclear { unclear += stretch.end - stretch.start }
  }

  sold_out = history.filter(stretch => stretch.state is :sold_out(_))
  Rebuilt { product, ledger: book, balance, profile: demand.learn(history), sold_out, unclear }
}

fn Rebuilt.findings(self, shape: Shape, period: Period) -> ProductFindings {
  found = sellouts.find(@sold_out, @ledger, shape.rates(@profile))
  var loss = Loss.new()
  for sellout in found { loss.add(sellout.loss) }

  ProductFindings {
    product: @product,
    balance: @balance,
    slots: slots_of(@ledger, found, period),
    sellouts: found,
    loss,
    unclear: @unclear,
  }
}

pub fn analyze(products: Map<Text, ProductRecords>, period: Period) -> Findings {
  rebuilt = products
    .map((product, records) => rebuild(product, records, period))
    .sorted_by(each => each.product[..])
  var shape = Shape.new()
  for each in rebuilt { shape.add(each.profile) }

  findings = rebuilt.map(each => each.findings(shape, period))
  slots = total_by_slot(findings.flat_map(each => copy each.slots))
  Findings { period, products: findings, slots }
}
