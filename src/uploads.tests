import ./samples { at, batch, days, discard, sale }

fn complete() -> Uploads {
  Uploads {
    store: Store { id: "s", time_zone: "UTC", registers: ["1", "2"] },
    sales: SalesLog {
      registers: [
        Register { id: "2", uploaded_through: at(24h), sales: [sale(1, 0h)] },
        Register { id: "1", uploaded_through: at(30h), sales: [sale(2, 24h - 1us)] },
      ],
    },
    stock: StockLog {
      uploaded_through: at(24h),
      opening: [batch("a", 1, -1h, 9h)],
      deliveries: [batch("b", 3, 0h, 30h)],
      discards: [discard("b", 1, 5h)],
      withdrawals: [Withdrawal { product: "soup", at: at(3h) }],
      closing: [Count { product: "rice", units: 0 }],
    },
    asked_at: at(24h),
  }
}

fn refusal_after(change: fn(edit Uploads)) -> Refusal? {
  var given = complete()
  change(edit given)
  _ = given.accept(days(1)) catch refusal { return refusal }
  none
}

test "complete uploads are sorted by product, with every register's sales" {
  products = complete().accept(days(1))
  expect products["soup"] == ProductRecords { withdrawals: [at(3h)] }
  expect products["rice"] == ProductRecords {
    opening: [batch("a", 1, -1h, 9h)],
    deliveries: [batch("b", 3, 0h, 30h)],
    sales: [sale(1, 0h), sale(2, 24h - 1us)],
    discards: [discard("b", 1, 5h)],
    counted: 0,
  }
}

test "a register that uploaded no sales did sell nothing" {
  expect refusal_after(given => given.sales.registers[0].sales.clear()) is none
}

test "a register that's absent, silent or late holds the store back" {
  expect refusal_after(given => _ = given.sales.registers.remove(0))
    == :incomplete([:register("2", none)])

  through = each(none, some(at(24h - 1us)))
  expect refusal_after(given => given.sales.registers[0].uploaded_through = through)
    == :incomplete([:register("2", through)])
}

test "so does a late register that isn't on the list yet, a late stock log, or a clock that's ahead" {
  extra = Register { id: "3", uploaded_through: none, sales: [] }
  expect refusal_after(given => given.sales.registers.push(extra))
    == :incomplete([:register("3", none)])
  expect refusal_after(given => given.stock.uploaded_through = at(23h))
    == :incomplete([:stock_log(at(23h))])
  expect refusal_after(given => given.asked_at = at(23h)) == :incomplete([:period_not_over])
}

test "a reply that leaves out its sales isn't read as having none" {
  reply = `{"registers":[{"id":"1","uploaded_through":"2027-01-05T00:00:00Z"}]}`
  expect json.try_decode<SalesLog>(reply) is none
  expect json.try_decode<SalesLog>(reply.replace("}]", `,"sales":null}]`)) is none
}

test "records that would be counted twice are refused" {
  expect refusal_after(given => given.sales.registers.push(complete().sales.registers[0]))
    == :invalid("register 2 is listed twice")
  expect refusal_after(given => given.stock.deliveries[0].id = "a")
    == :invalid("batch a is listed twice")
  expect refusal_after(given => given.stock.closing.push(Count { product: "rice", units: 1 }))
    == :invalid("the count of rice is listed twice")
}

test "records from other days are refused, and so is a store with no registers" {
  outside = at(each(-1us, 24h))
  expect refusal_after(given => given.sales.registers[0].sales[0].at = outside) is some(:invalid(_))
  expect refusal_after(given => given.stock.deliveries[0].delivered_at = outside)
    is some(:invalid(_))
  expect refusal_after(given => given.stock.discards[0].at = outside) is some(:invalid(_))
  expect refusal_after(given => given.stock.withdrawals[0].at = outside) is some(:invalid(_))
  expect refusal_after(given => given.stock.opening[0].delivered_at = at(0h)) is some(:invalid(_))
  expect refusal_after(given => given.store.registers.clear()) is some(:invalid(_))
}
