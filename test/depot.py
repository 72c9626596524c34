#!/usr/bin/env python3
"""Runs the built program against real HTTP servers that share one slow link."""
import hashlib
import json
import os
import random
import signal
import subprocess
import threading
import time
from http.server import BaseHTTPRequestHandler, ThreadingHTTPServer
from pathlib import Path

CHUNK = 64 << 10


class Depot:
    """What the two services hold, and the link that their replies take turns on."""

    def __init__(self, crews, bytes_per_second=None):
        self.crews, self.bytes_per_second = crews, bytes_per_second
        self.jobs, self.maps = [], {}
        self.requests = []  # (map, chunk), in the order that they came
        self.link = threading.Lock()
        self.list_size = 0  # The job list is padded to this many bytes.
        self.stalling = {}  # by map, how many bytes of a chunk are sent before the silence
        self.places = threading.Semaphore(1000)  # Any more requests at once are answered with 503.
        self.served = []  # the map of each chunk that has been sent

    def add(self, crew, name, size, emergency=False):
        contents = self.maps[name] = random.Random(name).randbytes(size)
        self.jobs.append({
            "crew": crew, "tablet": f"{crew}-1", "map": name, "revision": "r1", "size": size,
            "sha256": hashlib.sha256(contents).hexdigest(), "emergency": emergency,
        })

    def add_twins(self, tablets):
        self.jobs += [{**self.jobs[-1], "tablet": tablet} for tablet in tablets]

    def wait_for(self, condition):
        deadline = time.monotonic() + 60
        while not condition():
            assert time.monotonic() < deadline, "the program made no progress"
            time.sleep(0.005)

    def check_delivered(self, rack):
        files = {path for path in Path(rack).rglob("*") if path.is_file()}
        assert files == {Path(rack, job["tablet"], job["map"]) for job in self.jobs}
        assert all(path.read_bytes() == self.maps[path.name] for path in files)


class Handler(BaseHTTPRequestHandler):
    protocol_version = "HTTP/1.1"
    disable_nagle_algorithm = True

    def do_GET(self):
        depot = self.server.depot
        if self.path == "/jobs":
            body = json.dumps({"crews": depot.crews, "jobs": depot.jobs}).encode()
            return self.reply(200, body.ljust(depot.list_size))

        name = self.path.split("/")[2]
        contents = depot.maps[name]
        first, last = map(int, self.headers["Range"].removeprefix("bytes=").split("-"))
        depot.requests.append((name, first // CHUNK))
        if name in depot.stalling:
            return self.stall(depot.stalling[name])
        if not depot.places.acquire(blocking=False):
            return self.reply(503, b"")
        if depot.bytes_per_second:
            with depot.link:
                time.sleep((last + 1 - first) / depot.bytes_per_second)
        depot.served.append(name)
        depot.places.release()
        self.reply(206, contents[first:last + 1], f"bytes {first}-{last}/{len(contents)}")

    def reply(self, status, body, content_range=None):
        self.send_response(status)
        self.send_header("Content-Length", str(len(body)))
        if content_range:
            self.send_header("Content-Range", content_range)
        self.end_headers()
        self.wfile.write(body)

    def stall(self, bytes_sent):
        if bytes_sent is not None:
            self.send_response(206)
            self.send_header("Content-Length", str(CHUNK))
            self.end_headers()
            self.wfile.write(bytes(bytes_sent))
        self.rfile.read()  # This ends when the program hangs up.

    def handle(self):
        try:
            super().handle()
        except ConnectionError:
            pass  # The program hangs up on the requests that it cuts off.

    def log_message(self, *_):
        pass


class Server(ThreadingHTTPServer):
    request_queue_size = 128  # Every worker may connect at once.


def key(job):
    return hashlib.sha256("{map}/{revision}/{size}/{sha256}".format(**job).encode()).hexdigest()


def start(depot, *arguments):
    server = Server(("127.0.0.1", 0), Handler)
    server.depot = depot
    threading.Thread(target=server.serve_forever, daemon=True).start()
    url = f"http://127.0.0.1:{server.server_port}"
    return subprocess.Popen(
        [os.environ["PROGRAM"], *arguments], env={**os.environ, "JOBS_URL": url, "MAPS_URL": url},
        stdout=subprocess.DEVNULL, stderr=subprocess.DEVNULL)


def finish(program):
    try:
        return program.wait(timeout=240)
    finally:
        program.kill()


def test_an_evening_with_an_emergency_and_a_restart():
    depot = Depot({"north": 3, "south": 1}, bytes_per_second=50 * CHUNK)
    depot.add("north", "oak", 300 * CHUNK)
    depot.add("south", "elm", 100 * CHUNK + 1)
    program = start(depot, "evening", "--poll", "100ms")
    try:
        depot.wait_for(lambda: len(depot.requests) >= 80)
        # Four requests are in flight at once, so they can reach the server a little out of order.
        assert abs(sum(name == "elm" for name, _ in depot.requests[:80]) - 20) <= 4

        depot.add("south", "fire", 20 * CHUNK, emergency=True)
        depot.wait_for(Path("evening/south-1/fire").exists)
        names = [name for name, _ in depot.requests]
        urgent = [index for index, name in enumerate(names) if name == "fire"]
        assert len(urgent) == 20 and urgent[-1] - urgent[4] == 15, "ordinary transfers went on"
        program.send_signal(signal.SIGTERM)
    except BaseException:
        program.kill()
        raise
    assert finish(program) == -signal.SIGTERM

    saved = {(job["map"], int(path.name)) for job in depot.jobs
             for path in Path("evening/.partial", key(job)).glob("[0-9]*")}
    assert len(saved) >= 76

    # A fresh record of requests, which no straggler from the first run can reach.
    again = Depot(depot.crews)
    again.jobs, again.maps = depot.jobs, depot.maps
    assert finish(start(again, "evening")) == 0
    assert not saved & set(again.requests) and len(saved) + len(again.requests) == 401
    again.check_delivered("evening")


def test_maps_that_stall_before_or_during_their_replies():
    depot = Depot({"north": 1}, bytes_per_second=50 * CHUNK)
    depot.stalling = {"silent": None, "no-body": 0, "half-body": CHUNK // 2}
    for name in [*depot.stalling, "oak"]:
        depot.add("north", name, 40 * CHUNK)
    program = start(depot, "stalls", "--timeout", "2s")
    try:
        # If they weren't taken for stalled, each would have eight requests or more before oak's.
        depot.wait_for(Path("stalls/north-1/oak").exists)
        names = [name for name, _ in depot.requests]
        assert names[:names.index("oak")].count("half-body") <= 2, names
        assert names.index("oak") <= 14, names
        depot.stalling = {}
    except BaseException:
        program.kill()
        raise
    assert finish(program) == 0
    depot.check_delivered("stalls")


def test_a_busy_server(places, parallel):
    depot = Depot({"north": 3, "south": 1}, bytes_per_second=100 * CHUNK)
    depot.places = threading.Semaphore(places)
    depot.add("north", "oak", 200 * CHUNK)
    depot.add("south", "elm", 200 * CHUNK)
    assert finish(start(depot, f"busy{places}", "--attempts", "1", "--parallel", parallel)) == 0
    assert len(depot.requests) <= 600 and 140 <= depot.served[:200].count("oak") <= 160
    depot.check_delivered(f"busy{places}")


def test_a_large_rack():
    depot = Depot({f"crew{number}": number + 1 for number in range(50)})
    depot.add("crew0", "county", 64 << 20)
    for number in range(500):
        depot.add(f"crew{number % 50}", f"site{number}", number * 200)
    assert finish(start(depot, "large")) == 0
    assert len(depot.requests) == len(set(depot.requests))
    depot.check_delivered("large")


def test_a_large_map_for_many_tablets():
    depot = Depot({"north": 1})
    depot.add("north", "county", 16 << 20)
    depot.add_twins(f"t{number}" for number in range(11))
    assert finish(start(depot, "twins")) == 0
    assert sorted(depot.requests) == [("county", chunk) for chunk in range(256)]

    depot.add_twins(["late"])
    assert finish(start(depot, "twins")) == 0 and len(depot.requests) == 256
    depot.check_delivered("twins")
    assert len({path.stat().st_ino for path in Path("twins").glob("*/county")}) == 13


def test_pruning_a_full_rack():
    depot = Depot({f"crew{number}": 1 for number in range(20)})
    for crew in depot.crews:
        depot.add(crew, f"site-{crew}", 1 << 20)
    # Each tablet has the next one's map, and many that nobody needs.
    for job, other in zip(depot.jobs, depot.jobs[1:] + depot.jobs[:1]):
        tablet = Path("pruned", job["tablet"])
        tablet.mkdir(parents=True)
        (tablet / other["map"]).write_bytes(depot.maps[other["map"]])
        os.utime(tablet / other["map"], (0, 0))
        for number in range(500):
            (tablet / f"old{number}").touch()
    (tablet / os.fsdecode(b"not-utf8-\xff")).touch()
    Path("outside").touch()
    (tablet / "link").symlink_to(Path("outside").resolve())
    os.mkfifo(tablet / "pipe")

    assert finish(start(depot, "pruned", "--prune")) == 0 and not depot.requests
    assert (tablet / "pipe").is_fifo() and (tablet / "link").exists()
    (tablet / "link").unlink()
    depot.check_delivered("pruned")


def test_a_wrong_list_and_a_new_revision():
    depot = Depot({"north": 1})
    for name, size in [("fir", 5), ("county", 32 << 20)]:
        depot.add("north", name, size)
        depot.add_twins(["t1", "t2"])
    right_list = depot.jobs
    assert finish(start(depot, "wrong", "--prune")) == 0

    # A file that has another name is kept by copying, as one on another disk is.
    os.link("wrong/north-1/county", "other-name")
    depot.jobs, depot.requests = right_list[:3], []
    assert finish(start(depot, "wrong", "--prune")) == 0
    [kept] = Path("wrong/.partial/cleared").iterdir()
    assert not list(Path("wrong").glob("*/county")) and not kept.samefile("other-name")

    depot.jobs = right_list[:4]
    assert finish(start(depot, "wrong", "--prune")) == 0 and not depot.requests
    os.utime(kept, (0, 0))
    assert finish(start(depot, "wrong")) == 0
    depot.check_delivered("wrong")

    # north-1 now has the only copy, which t1 needs.
    old = depot.maps["county"]
    depot.jobs = [right_list[4]]
    depot.add("north", "county", 5, emergency=True)
    depot.jobs[-1]["revision"] = "r2"
    assert finish(start(depot, "wrong")) == 0 and depot.requests == [("county", 0)]
    assert Path("wrong/t1/county").read_bytes() == old


def test_the_longest_list():
    depot = Depot({"north": 1})
    depot.add("north", "oak", 5)
    depot.list_size = (16 << 20) + 1
    assert finish(start(depot, "longest", "--attempts", "1")) == 3
    depot.list_size -= 1
    assert finish(start(depot, "longest", "--attempts", "1")) == 0
    depot.check_delivered("longest")


test_an_evening_with_an_emergency_and_a_restart()
test_maps_that_stall_before_or_during_their_replies()
test_a_busy_server(places=1, parallel="4")
test_a_busy_server(places=3, parallel="64")
test_a_large_rack()
test_a_large_map_for_many_tablets()
test_pruning_a_full_rack()
test_a_wrong_list_and_a_new_revision()
test_the_longest_list()
