// These tests run the real main against two fake servers, on a simulated network and clock. Each
// test begins on 2027-03-01 at 09:00 UTC.
import json
import tasks
import server/scenarios {
  Behavior, CommandResult, FakeResponse, PeerRequest, Peers, peer_address, run_command, set_peer,
  set_peer_behavior, start_command, wait,
}
import ./samples { at, batch, discard, sale }
import ./uploads { Count, Register, SalesLog, StockLog }

with scenarios

// ## The fake servers

// Both stores have the same two days. Register 2 of the store "hill" uploads at `hill_uploads_at`,
// and until then the sales server doesn't mention it.
shared type Chain {
  hill_uploads_at: Moment = Moment.epoch(),
  expected_start: Moment = at(0h),
  sales_calls: List<Text> = [],
}

const store_list: Str = `
  {"stores": [
    {"id": "quay", "time_zone": "UTC", "registers": ["1", "2"]},
    {"id": "hill", "time_zone": "UTC", "registers": ["1", "2"]}
  ]}
  `

fn sales_log(has_second: Bool) -> SalesLog {
  var registers: List<Register> = [
    Register { id: "1", uploaded_through: at(48h), sales: [sale(4, 8h), sale(4, 32h)] },
  ]
  if has_second {
    registers.push(Register { id: "2", uploaded_through: at(48h), sales: [sale(3, 15h)] })
  }

  SalesLog { registers }
}

fn stock_log() -> StockLog {
  StockLog {
    uploaded_through: at(48h),
    opening: [],
    deliveries: [batch("mon", 8, 0h, 24h), batch("tue", 4, 24h, 48h)],
    discards: [discard("mon", 1, 24h)],
    closing: [Count { product: "rice", units: 0 }],
  }
}

Chain is Peers {
  fn respond(edit self, request: PeerRequest) -> FakeResponse {
    // Each token goes to its own server, and nothing is ever changed.
    expect request.header("authorization") == "Bearer {request.peer}-token"
    expect request.route[0] == "GET"

    if request.route is [_, "stores"] and request.peer == "sales" {
      return FakeResponse { body: store_list }
    }

    [_, "stores", store, log] = request.route else return FakeResponse { status: 404 }
    expect log == request.peer
    expect request.query["from"] == "{@expected_start}"
    expect request.query["to"] == "{@expected_start + 48h}"
    if log == "stock" { return FakeResponse { body: json.encode(stock_log()) } }

    @sales_calls.push(store)
    FakeResponse { body: json.encode(sales_log(store != "hill" or request.at >= @hill_uploads_at)) }
  }
}

with Peers = Chain {}

fn with_servers(scene: fn()) {
  settings: [Str] = [
    "SALES_URL={peer_address("sales")}",
    "SALES_TOKEN=sales-token",
    "STOCK_URL={peer_address("stock")}",
    "STOCK_TOKEN=stock-token",
  ]
  scenarios.run(main, autostart: false, settings: settings, scene)
}

const two_days: Str = "--from 2027-01-04 --to 2027-01-05"

// Tuesday's rice was gone at 08:00. The hour from 08:00 sold eight in one stocked hour, over both
// days, and register 2 sold three more on Monday afternoon.
fn figures_of(store: Str) -> Text {
  """
    == Store {store} ==

    Demand
    Product  Sold  Missed  Demand  Hours out  Hours unclear
    rice       11    11.0    22.0       16.0            0.0
    """
}

// ## Tests

test "every store is reported" {
  with_servers(() => {
    done = run_command(two_days)
    expect done.exit_code == 0 and done.stderr == ""
    expect done.stdout.starts_with("2027-01-04 to 2027-01-05: 2 of 2 stores reported\n")
    expect done.stdout.contains(figures_of("quay")) and done.stdout.contains(figures_of("hill"))
  })
}

test "--store asks only about that store" {
  with_servers(() => {
    done = run_command("{two_days} --store hill --store hill")
    expect done.exit_code == 0 and done.stdout.contains("1 of 1 store reported")
    expect Peers.sales_calls == ["hill"]
    expect run_command("{two_days} --store moon") == CommandResult {
      exit_code: 2,
      stderr: "missed-sales: the sales server has no store moon\n",
    }
  })
}

test "a store with a silent register has no figures, and the others do" {
  with_servers(() => {
    Peers.hill_uploads_at = Clock.now() + 24h
    done = run_command(two_days)
    expect done.exit_code == 1 and done.stdout.contains(figures_of("quay"))
    expect done.stdout.contains("Store hill is left out: register 2 hasn't uploaded\n")
    expect not done.stdout.contains("== Store hill")
  })
}

test "a late store is waited for, and only it is asked again" {
  with_servers(() => {
    began = Clock.now()
    Peers.hill_uploads_at = began + 100s
    done = run_command(two_days)
    expect done.exit_code == 0 and done.stdout.contains(figures_of("hill"))
    expect done.stderr == "missed-sales: stores still to wait for: 1\n"
    expect Peers.sales_calls.count(store => store == "quay") == 1
    expect 100s <= Clock.now() - began <= 135s
  })
}

test "the wait ends on time, with one last look" {
  (upload_delay, exit_code) = each((44s, 0), (50s, 1))
  with_servers(() => {
    began = Clock.now()
    Peers.hill_uploads_at = began + upload_delay
    expect run_command("{two_days} --wait 45s").exit_code == exit_code
    expect 45s <= Clock.now() - began <= 48s
  })
}

test "there's no wait if it's turned off, or can't help" {
  (option, status) = each(("--wait 0s", 503), ("", 403))
  with_servers(() => {
    set_peer_behavior("stock", Behavior { response: :status(status) })
    began = Clock.now()
    expect run_command("{two_days} {option}").stdout.contains("{status}")
      and Clock.now() - began < 10s
  })
}

test "a day that won't be over in time isn't waited for, whatever the registers say" {
  with_servers(() => {
    ahead = `{"uploaded_through":"2030-01-01T00:00:00Z","opening":[],"deliveries":[],"discards":[]}`
    set_peer_behavior("stock", Behavior { body: ahead })
    register = `{"id":"1","uploaded_through":"2030-01-01T00:00:00Z","sales":[]}`
    sales = "\{\"registers\":[{register},{register.replace(`"1"`, `"2"`)}]\}"
    set_peer_behavior("sales", Behavior { path: "/stores/quay", body: sales })
    began = Clock.now()
    Peers.expected_start = began.round_down(24h) - 24h
    done = run_command("--from 2027-02-28 --to 2027-03-01 --store quay")
    expect done.stdout.contains("the last day isn't over yet") and Clock.now() - began < 10s
  })
}

test "a server that's down for a while is waited for" {
  with_servers(() => {
    set_peer("stock", :down)
    (done, _) = tasks.all(
      () => run_command(two_days),
      () => {
        wait(3m)
        set_peer("stock", :ok)
      },
    )
    expect done.exit_code == 0 and done.stdout.contains(figures_of("quay"))
  })
}

test "whatever fails, a store has its true figures or none" {
  with_servers(() => {
    Peers.hill_uploads_at = Clock.now() + 20s
    done = simulate(() => run_command("{two_days} --wait 1m"))
    for store in ["quay", "hill"] {
      has_figures = done.stdout.contains(figures_of(store))
      expect done.stdout.contains("== Store {store}") == has_figures
      if done.exit_code == 0 { expect has_figures }
      if done.exit_code == 1 {
        expect has_figures != done.stdout.contains("{store} is left out")
      }
    }
  })
}

test "a failed call or an unreadable reply leaves its store out" {
  (server, path) = each(("sales", "/stores/hill/sales"), ("stock", "/stores/hill/stock"))
  behavior = each(
    Behavior { path, response: :status(404) },
    Behavior { path, response: :status(503) },
    Behavior { path, response: :stall },
    Behavior { path, body: "\{\}" },
    Behavior { path, body: "<html>" },
  )
  with_servers(() => {
    set_peer_behavior(server, behavior)
    done = run_command(two_days)
    expect done.exit_code == 1 and done.stdout.contains(figures_of("quay"))
    expect done.stdout.contains("Store hill is left out: the ") and done.stdout.contains(server)
    expect not done.stdout.contains("== Store hill")
  })
}

test "without a good list of stores, there's no report" {
  behavior = each(
    Behavior { response: :down },
    Behavior { response: :status(401) },
    Behavior { body: store_list.replace("hill", "quay") },
  )
  with_servers(() => {
    set_peer_behavior("sales", behavior)
    done = run_command(two_days)
    expect done.exit_code == 3 and done.stdout == "" and done.stderr.contains("sales server")
  })
}

test "a store in an unknown time zone is left out" {
  with_servers(() => {
    set_peer_behavior("sales", Behavior { body: store_list.replace("UTC", "Moon/Base") })
    expect run_command(two_days).stdout.contains("quay is left out: its time zone, Moon/Base, is")
  })
}

test "a wrong option or a missing setting exits with 2" {
  scenarios.run(main, autostart: false, () => {
    expect run_command("--help").stdout.contains("--from DATE")
    for (arguments, message) in [
      ("--from 2027-01-05 --to 2027-01-04", "--from is after --to"),
      ("--from 2027-02-30 --to 2027-03-04", "--from"),
      ("{two_days} --wait=-1s", "--wait"),
      (two_days, "SALES_URL"),
    ] {
      done = run_command(arguments)
      expect done.exit_code == 2 and done.stderr.contains(message)
    }
  })
}

test "a report that can't be written exits with 4" {
  with_servers(() => {
    process = start_command(two_days)
    process.close_output()
    expect process.wait_for_exit(1m) == 4
  })
}
