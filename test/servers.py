# A helper for the scripts, which plays both servers on this machine from when it's imported.
import http.server
import json
import os
import threading
import urllib.parse

PAGE = 5000
NOVEMBER = "2026-11-01T00:00:00Z"

listings = {"/cases": [], "/appeals": []}


def complaint(name, reason, decision, region):
    return {
        "id": name,
        "opened_at": NOVEMBER,
        "region": region,
        "reason": reason,
        "decisions": [] if decision == "undecided" else [{"verdict": decision, "at": NOVEMBER}],
    }


# From now on, the moderation server lists one complaint for each of these cases.
def list_cases(cases):
    listings["/cases"] = [complaint(f"c{number}", *case) for number, case in enumerate(cases)]


class Servers(http.server.BaseHTTPRequestHandler):
    def do_GET(self):
        url = urllib.parse.urlparse(self.path)
        records = listings[url.path]
        start = int(urllib.parse.parse_qs(url.query).get("cursor", ["0"])[0])
        body = json.dumps({
            "as_of": "2027-01-09T00:00:00Z",
            "total": len(records),
            "items": records[start:start + PAGE],
            "next": str(start + PAGE) if start + PAGE < len(records) else None,
        }).encode()
        self.send_response(200)
        self.send_header("Content-Length", str(len(body)))
        self.end_headers()
        self.wfile.write(body)

    def log_message(self, *_):
        pass


server = http.server.ThreadingHTTPServer(("127.0.0.1", int(os.environ["PORT"])), Servers)
threading.Thread(target=server.serve_forever, daemon=True).start()
address = f"http://127.0.0.1:{server.server_port}"

# The environment in which the program finds these servers.
environment = {
    **os.environ,
    "MODERATION_URL": address, "MODERATION_TOKEN": "placeholder",
    "APPEALS_URL": address, "APPEALS_TOKEN": "placeholder",
}
