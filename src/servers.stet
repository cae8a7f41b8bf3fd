// Calls the sales server and the stock server. README.md describes what they send.
import json { Json }
import web
import ./calendar { Period }
import ./uploads { SalesLog, StockLog, Store }

pub type Servers { sales: web.Client, stock: web.Client }

// Each call only reads, so it's safe to make again.
fn patient(take client: web.Client) -> web.Client {
  web.Client { ..client, timeout: 2m, retry: web.Retry { max_attempts: 3 } }
}

pub fn Servers.from_env() -> Servers {
  Servers {
    sales: patient(web.from_env(url: "SALES_URL", bearer: "SALES_TOKEN")),
    stock: patient(web.from_env(url: "STOCK_URL", bearer: "STOCK_TOKEN")),
  }
}

pub data CallFailure { message: Text, may_recover: Bool }

// Ten years of a busy store's sales would fit.
const max_reply_bytes = 1 << 30

fn may_recover(result: web.SendResult) -> Bool {
  match result {
    :response(response) => response.status is 408 | 429 | 500..=599
    :too_large(_, _) | :invalid(_) => false
    :truncated(_, _) | :not_sent(_) | :lost(_) | :timed_out | :canceled(_) => true
  }
}

// Even a 404 is a failure, since a store that a server doesn't know hasn't sold nothing.
fn get<T: Json + Owned>(client: web.Client, name: Str, path: Url) -> T {
  result = client.send(path, web.Request { max_body: max_reply_bytes, decompress: true })
  if result is :response(response) and response.ok() {
    return json.decode<T>(response.body) catch e {
      fail CallFailure {
        message: "the {name} server's reply can't be read: {e}",
        may_recover: response.maybe_truncated,
      }
    }
  }

  fail CallFailure {
    message: "the call to the {name} server failed: {result.describe()}",
    may_recover: may_recover(result),
  }
}

data StoreList is Json { stores: List<Store> }

pub fn Servers.stores(self) -> List<Store> {
  stores = get<StoreList>(@sales, "sales", "/stores").stores
  if Set.of(stores.map(store => copy store.id)).size < stores.size {
    fail CallFailure { message: "the sales server lists a store twice", may_recover: false }
  }

  stores
}

pub fn Servers.sales_log(self, store: Str, period: Period) -> SalesLog {
  get<SalesLog>(@sales, "sales", "/stores/{store}/sales?from={period.start}&to={period.end}")
}

pub fn Servers.stock_log(self, store: Str, period: Period) -> StockLog {
  get<StockLog>(@stock, "stock", "/stores/{store}/stock?from={period.start}&to={period.end}")
}
