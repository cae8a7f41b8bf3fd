# Notes

## Open questions
- **What do the two servers send?** SPEC.md doesn't say, so this project defines their API.
- **Where do opening and closing stock come from?** Here, from the server that has the deliveries.
  A product that nobody counted closes with its rebuilt stock.
- **What if a store's uploads never come?** Here, it's named in the report with no figures at all.

## Rules that must always hold
1. Every unit is accounted for. Opening stock plus deliveries equals sales, discards and closing
   stock, and any discrepancy is shown in whole units.
2. Nothing is taken to be sold from a batch that hadn't arrived, had expired or was used up.
3. Sold-out hours never lower the demand estimate.
4. A register that hasn't uploaded is never taken to have sold nothing.
5. A sellout that can't be estimated is never shown as having missed nothing.
6. Each sellout, missed sale and wasted unit of a batch counts toward exactly one delivery slot.
