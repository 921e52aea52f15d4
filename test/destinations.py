#!/usr/bin/env python3
# Names things that aren't regular files as the built program's outputs. It has to refuse each one,
# and not wait to read from it.
import http.server
import os
import subprocess
import threading


class EmptyListings(http.server.BaseHTTPRequestHandler):
    def do_GET(self):
        body = b'{"as_of": "2027-01-09T00:00:00Z", "total": 0, "items": [], "next": null}'
        self.send_response(200)
        self.send_header("Content-Length", str(len(body)))
        self.end_headers()
        self.wfile.write(body)

    def log_message(self, *_):
        pass


server = http.server.HTTPServer(("127.0.0.1", int(os.environ["PORT"])), EmptyListings)
threading.Thread(target=server.serve_forever, daemon=True).start()
address = f"http://127.0.0.1:{server.server_port}"
settings = {
    "MODERATION_URL": address, "MODERATION_TOKEN": "placeholder",
    "APPEALS_URL": address, "APPEALS_TOKEN": "placeholder",
}

os.mkfifo("pipe")
os.mkdir("folder")
os.symlink("nowhere", "link")
for odd in ["/dev/stdout", "pipe", "/dev/null", "folder", "link"]:
    for public, private in [(odd, "why.csv"), ("table.csv", odd)]:
        arguments = f"2026-Q4 --cutoff 2027-01-07T00:00:00Z --public {public} --private {private}".split()
        run = subprocess.run(
            [os.environ["PROGRAM"], *arguments],
            env={**os.environ, **settings}, capture_output=True, text=True, timeout=20,
        )
        assert run.returncode == 3 and "isn't a regular file" in run.stderr and run.stdout == "", run
        assert not os.path.exists("table.csv") and not os.path.exists("why.csv"), run
