# Sales the Empty Shelf Missed

Rice balls that sell out by noon look less popular than they are. This command fetches a chain's
register sales from one server and its deliveries and discards from another, rebuilds each
product's stock by batch, and reports sellouts, estimated missed sales and waste for each delivery
slot.

## Running it
Build it, and try it on a made-up chain. One of its two stores has a register that never uploads.

    stet build
    python3 demo/chain.py tmp/main --from 2026-12-07 --to 2026-12-11 --wait 1s

For real servers, set `SALES_URL`, `SALES_TOKEN`, `STOCK_URL` and `STOCK_TOKEN`, and run the program
by itself. The URLs have to be https, unless they're on the same machine.

| Option | Meaning |
|-|-|
| `--from DATE`, `--to DATE` | The first and last days, on each store's own clock. A few weeks give the best estimates. |
| `--store ID` | Report only on this store. It can be repeated. |
| `--wait TIME` | How long to wait for incomplete uploads, 10m by default. A store that's still incomplete is named at the top, with no figures. |

It exits with 0 if every store was reported, 1 if some were left out, 2 for a wrong option or
setting, 3 if it couldn't get the list of stores, and 4 if the report couldn't be written.

## Reading the report
Each store has four tables: Demand, Delivery slots, Sellouts and Stock balance. The demo's first is:

    Product         Sold  Missed  Demand  Hours out  Hours unclear
    egg-sandwich     292     0.0   292.0        0.0            0.0
    plum-rice-ball   198    15.2   213.2       22.9            0.0
    tuna-rice-ball   290   160.2   450.2       66.9            0.0

- **Missed** is the sold-out time multiplied by the product's sales per stocked hour, in the same
  hour of the day. Weekdays and weekends are kept apart. If the product was hardly ever stocked in
  that hour, its other hours are scaled by the *store's shape*: how much busier that hour was for
  products that were stocked in both. `7.5+` means that part of the time had nothing to compare
  with, and `?` that all of it did.
- **Hours unclear** is time when a discrepancy leaves it open whether the shelf was empty. It's
  neither learned from nor counted as a sellout.
- **Waste** is a slot's discards, plus the **Unlogged** units that expired with no record of a discard.
- **Discrepancy** is opening + delivered − sold − discarded − closing. The remarks give its parts.

## What the servers send
Each call is a GET with a bearer token, and each reply is JSON. Times are RFC 3339. A reply has the
records from `from` up to but not including `to`, and `uploaded_through` promises that nothing before
that time is still to come. It's null if nothing has been uploaded.

| Server | Path | Reply |
|-|-|-|
| Sales | `/stores` | `stores`: a list of `{id, time_zone, registers}`, with an IANA zone and the ids of all the store's registers |
| Sales | `/stores/ID/sales?from=…&to=…` | `registers`: a list of `{id, uploaded_through, sales}`, where a sale is `{product, units, at}` |
| Stock | `/stores/ID/stock?from=…&to=…` | `uploaded_through`; `opening` and `deliveries`: lists of `{id, product, slot, units, delivered_at, expires_at}`; `discards`: a list of `{product, batch, units, at}`; and optionally `closing`: a list of `{product, units}`, and `withdrawals`: a list of `{product, at}` |

Ids, products and slots are text. An opening batch has the units that were left at `from`, and a
product that was sold out then needs its last batch listed with 0 units. `closing` is what was
counted at `to`, expired or not. A withdrawal says that the store stopped carrying a product.

## What's proved, and what's tested
Proved, for every input:
- A product's opening stock plus its deliveries equals its sales, discards, closing stock and
  discrepancy, where the discrepancy is worked out separately, from the batches and the count.
- No batch gives up more units than it held, or is sold before it arrives or once it has expired.
- A product's sales per stocked hour come from the time marked as stocked, and no amount of other
  time changes them. Its estimated demand is never below its sales.
- Given the servers' replies, a store has figures only if every register and the stock log have
  uploaded the whole period, and it's called incomplete only if they haven't or the period isn't over.

Only tested: which batch a sale comes from, marking time as stocked or sold out, the store's shape,
the missed sales, the totals by slot, sorting records by product, the calls, the waiting and the
printed tables. One test simulates a year of customers, and finds each product's missed sales to
within 10%. Ranges in the replies, and that missed sales aren't negative, are checked on every run.
