#!/usr/bin/env python3
"""Runs a command beside stand-ins for the job service and the map service.

    python3 example/with_services.py COMMAND [ARGUMENT...]

The command gets their address in JOBS_URL and MAPS_URL. They stop when it ends.
"""
import hashlib
import json
import os
import subprocess
import sys
import threading
from http.server import BaseHTTPRequestHandler, ThreadingHTTPServer

CREWS = {"north": 3, "south": 1}

# The bytes of each map, by its name and revision.
MAPS = {
    ("oak-street.pdf", "r7"): b"oak\n" * 100_000,
    ("elm-road.pdf", "r2"): b"elm\n" * 50_000,
}


def job(crew, tablet, name, revision):
    contents = MAPS[name, revision]
    return {
        "crew": crew, "tablet": tablet, "map": name, "revision": revision,
        "size": len(contents), "sha256": hashlib.sha256(contents).hexdigest(),
    }


JOBS = [
    job("north", "north-1", "oak-street.pdf", "r7"),
    job("north", "north-2", "oak-street.pdf", "r7"),
    job("south", "south-1", "elm-road.pdf", "r2"),
]


class Services(BaseHTTPRequestHandler):
    protocol_version = "HTTP/1.1"

    def do_GET(self):
        if self.path == "/jobs":
            return self.reply(200, json.dumps({"crews": CREWS, "jobs": JOBS}).encode())

        contents = MAPS.get(tuple(self.path.removeprefix("/maps/").split("/")))
        if contents is None:
            return self.reply(404, b"")
        first, last = map(int, self.headers["Range"].removeprefix("bytes=").split("-"))
        self.reply(206, contents[first:last + 1], f"bytes {first}-{last}/{len(contents)}")

    def reply(self, status, body, content_range=None):
        self.send_response(status)
        self.send_header("Content-Length", str(len(body)))
        if content_range:
            self.send_header("Content-Range", content_range)
        self.end_headers()
        self.wfile.write(body)

    def log_message(self, *_):
        pass


if len(sys.argv) < 2:
    sys.exit(__doc__)
server = ThreadingHTTPServer(("127.0.0.1", 0), Services)
threading.Thread(target=server.serve_forever, daemon=True).start()
url = f"http://127.0.0.1:{server.server_port}"
sys.exit(subprocess.call(sys.argv[1:], env={**os.environ, "JOBS_URL": url, "MAPS_URL": url}))
