"""A made-up chain of stores, whose customers are simulated, so that the true missed sales are known.

    python3 demo/chain.py PROGRAM --from DATE --to DATE [OPTION]...

serves the chain on this machine for as long as PROGRAM runs with those options.
"""
import collections
import datetime
import http.server
import json
import os
import random
import subprocess
import sys
import threading
import urllib.parse

HOUR = 3600
DAY = 24 * HOUR
SHELF_LIFE = 14 * HOUR
SLOTS = {5: "morning", 11: "midday", 17: "evening"}
BUSYNESS = [2, 1, 1, 1, 1, 2, 5, 10, 9, 5, 4, 8, 14, 8, 4, 4, 4, 6, 8, 7, 5, 4, 3, 2]

# Each product's customers in a day, and its order for each slot.
MENU = {
    "tuna-rice-ball": (90, [24, 14, 20]),
    "plum-rice-ball": (45, [13, 14, 14]),
    "egg-sandwich": (60, [22, 26, 26]),
}


def stamp(seconds):
    return datetime.datetime.fromtimestamp(seconds, datetime.timezone.utc).isoformat()


class Store:
    """Trades from `start`, which is midnight, until `end`, after a day's warming up."""

    def __init__(self, name, start, end, menu):
        self.random = random.Random(name)
        self.start, self.end = start, end
        self.sales = {"1": [], "2": []}
        self.log = {"opening": [], "deliveries": [], "discards": [], "closing": []}
        self.missed = collections.Counter()
        for product, (customers, orders) in menu.items():
            self.trade(product, customers, dict(zip(SLOTS, orders)))

    def trade(self, product, daily_customers, orders):
        shelf = []
        for now in range(self.start - DAY, self.end, HOUR):
            hour = (now - self.start) // HOUR % 24
            if now == self.start:
                self.log["opening"] += [dict(batch) for _, batch in shelf]
            if hour in SLOTS:
                batch = {
                    "id": f"{product}-{now}", "product": product, "slot": SLOTS[hour],
                    "units": orders[hour],
                    "delivered_at": stamp(now), "expires_at": stamp(now + SHELF_LIFE),
                }
                shelf.append((now + SHELF_LIFE, batch))
                self.record(self.log["deliveries"], now, dict(batch))
            if shelf and shelf[0][0] <= now:
                _, batch = shelf.pop(0)
                discard = {"product": product, "batch": batch["id"], "units": batch["units"]}
                self.record(self.log["discards"], now, {**discard, "at": stamp(now + 600)})

            rate = daily_customers * BUSYNESS[hour] / sum(BUSYNESS) / HOUR
            at = now + self.random.expovariate(rate)
            while at < now + HOUR:
                self.serve(product, int(at), [batch for _, batch in shelf if batch["units"]])
                at += self.random.expovariate(rate)

        self.log["closing"].append({"product": product, "units": sum(b["units"] for _, b in shelf)})

    def serve(self, product, at, batches):
        if batches:
            # One customer in five reaches to the back for the freshest.
            batches[-1 if self.random.random() < 0.2 else 0]["units"] -= 1
            sale = {"product": product, "units": 1, "at": stamp(at)}
            self.record(self.sales[self.random.choice("12")], at, sale)
        elif at >= self.start:
            self.missed[product] += 1

    def record(self, records, at, record):
        if at >= self.start:
            records.append(record)


def run(command, names, reply_of, port=0, **options):
    """Runs a command against both servers. `reply_of(name, start, end, log)` gives each log."""

    class Handler(http.server.BaseHTTPRequestHandler):
        def do_GET(self):
            url = urllib.parse.urlsplit(self.path)
            if url.path == "/stores":
                listed = {"time_zone": "Asia/Tokyo", "registers": ["1", "2"]}
                body = json.dumps({"stores": [{"id": name, **listed} for name in names]})
            else:
                _, _, name, log = url.path.split("/")
                query = dict(urllib.parse.parse_qsl(url.query.replace("Z", "%2B00:00")))
                start, end = (datetime.datetime.fromisoformat(query[key]) for key in ("from", "to"))
                body = reply_of(name, int(start.timestamp()), int(end.timestamp()), log)
            self.send_response(200)
            self.send_header("Content-Length", str(len(body)))
            self.end_headers()
            self.wfile.write(body.encode())

        def log_message(self, *_):
            pass

    class Server(http.server.ThreadingHTTPServer):
        request_queue_size = 64

    with Server(("127.0.0.1", port), Handler) as server:
        threading.Thread(target=server.serve_forever, daemon=True).start()
        url = f"http://127.0.0.1:{server.server_port}"
        settings = {"SALES_URL": url, "STOCK_URL": url, "SALES_TOKEN": "demo", "STOCK_TOKEN": "demo"}
        done = subprocess.run(command, env={**os.environ, **settings}, timeout=900, **options)
        server.shutdown()
    return done


def reply(store, log, silent_register=None):
    through = stamp(store.end)
    if log == "stock":
        return json.dumps({"uploaded_through": through, **store.log})
    return json.dumps({"registers": [
        {"id": register, "uploaded_through": through, "sales": sales}
        for register, sales in store.sales.items() if register != silent_register
    ]})


def demo_reply(name, start, end, log):
    return reply(Store(name, start, end, MENU), log, "2" if name == "hillside" else None)


if __name__ == "__main__":
    sys.exit(run(sys.argv[1:], ["station", "hillside"], demo_reply).returncode)
