# Notes

## Open questions
- **What do the two servers send?** SPEC.md doesn't say, so README.md defines their API. It has
  no refunds: the sales server has to leave out a sale that was voided.
- **Where do opening and closing stock come from?** Here, from the server that has the deliveries.
  A product that nobody counted closes with its rebuilt stock.
- **What if a store's uploads never come?** Here, it's named in the report with no figures at all.
- **Are those hours really comparable?** Holidays, weather and promotions are ignored, and so are
  customers who buy something else when their first choice is gone. Products share one shape in a
  store, and nothing is borrowed from other stores.

## Rules that must always hold
1. Every unit is accounted for. Opening stock plus deliveries equals sales, discards and closing
   stock, and any discrepancy is shown in whole units.
2. Nothing is taken to be sold from a batch that hadn't arrived, had expired or was used up.
3. Sold-out hours never lower the demand estimate.
4. A register that hasn't uploaded is never taken to have sold nothing.
5. A sellout that can't be estimated is never shown as having missed nothing.
6. Each sellout, missed sale and wasted unit of a batch counts toward exactly one delivery slot.

## Other rules
- The batch that expires first is taken to be sold first, apart from units that were later discarded.
- A batch is off sale from its expiry time, however late it's discarded.
- A sale or a discard that no batch could have supplied is shown in the balance, and in no slot.
- A sellout belongs to the slot of the product's last delivery before it, even one of 0 units.
- A product isn't sold out before its first batch, or between a withdrawal and its next delivery.
- A shelf is unclear while it holds only units that are never seen again, and while it's empty on
  paper but goes on selling.
- A product has a rate of its own for an hour of the day once it was stocked for 60 minutes of it,
  over the whole period. A sale at 08:00:00 belongs to the hour from 08:00.
- Missed sales are rounded to a tenth for each sellout, and totals add up those figures. In the rows
  for all products, hours are added up over the products.
- The wait begins once every store has been asked. Late stores are asked again every 30 seconds, and
  a round that has begun is finished, so a server that hangs can make a run outlast `--wait`.
- A server that's down, busy or slow is waited for too. Any other refusal isn't, nor is a reply that
  makes no sense or a day that won't be over in time.
- A store is left out if it has no registers or an unknown time zone, if a register, batch or count
  is listed twice, if a record is outside the period or its units aren't 0 to 1,000,000, if a reply
  is over 1 GiB, or if one sellout would have missed over a billion sales.
