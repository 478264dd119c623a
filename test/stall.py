#!/usr/bin/env python3
"""Pushes with the built program, $PROGRAM, through a real HTTP gateway that stalls.

From its first page write, the gateway takes in calls but handles none for a while. It then handles
them all, including those whose connection has closed.
"""
import json
import os
import subprocess
import threading
import time
from http.server import BaseHTTPRequestHandler, ThreadingHTTPServer

STALL_SECONDS = int(os.environ.get("STALL_SECONDS", 13))
DEVICE_COUNT = int(os.environ.get("DEVICE_COUNT", 2))
RATE = int(os.environ.get("RATE", 2))

for version, gain_at, rate_at in [(1, 4, 8), (2, 8, 4)]:
    layout = {
        "image_size": 16,
        "page_size": 4,
        "marker": {"offset": 0, "value": f"{version:02x}"},
        "settings": {
            "gain": {"offset": gain_at, "size": 4},
            "rate": {"offset": rate_at, "size": 4},
        },
    }
    with open(f"v{version}.json", "w") as file:
        json.dump(layout, file)

images = {f"pump-{n + 1}": bytearray(b"\1\0\0\0GGGGRRRR\0\0\0\0") for n in range(DEVICE_COUNT)}
lock = threading.Lock()
write_times = []


class Gateway(BaseHTTPRequestHandler):
    protocol_version = "HTTP/1.1"
    disable_nagle_algorithm = True

    def do_GET(self):
        with lock:
            image = bytes(images[self.path.split("/")[2]])
        self.send_response(200)
        self.send_header("Content-Length", str(len(image)))
        self.end_headers()
        self.wfile.write(image)

    def do_PUT(self):
        _, _, device, _, index = self.path.split("/")
        page = self.rfile.read(int(self.headers["Content-Length"]))
        with lock:
            if not write_times:
                time.sleep(STALL_SECONDS)
            write_times.append(time.monotonic())
            images[device][int(index) * 4:int(index) * 4 + 4] = page
        self.send_response(204)
        self.end_headers()

    def handle(self):
        try:
            super().handle()
        except ConnectionError:
            pass  # The program had given up on this call.

    def log_message(self, *_):
        pass


ThreadingHTTPServer.request_queue_size = 64
server = ThreadingHTTPServer(("127.0.0.1", 0), Gateway)
threading.Thread(target=server.serve_forever, daemon=True).start()
os.mkdir("state")
command = [
    os.environ["PROGRAM"], "--gateway", f"http://127.0.0.1:{server.server_port}",
    "--rate", str(RATE), "--from", "v1.json", "--to", "v2.json", "--state", "state", *images,
]

run = subprocess.run(command, capture_output=True, text=True, timeout=300)
assert (run.returncode, run.stderr) == (0, ""), run
assert run.stdout.endswith(f"\n{DEVICE_COUNT} updated, 0 already up to date, 0 failed\n"), run
assert all(image == b"\2\0\0\0RRRRGGGG\0\0\0\0" for image in images.values()), images
for earlier, later in zip(write_times, write_times[RATE:]):
    assert later - earlier >= 1, f"{RATE + 1} writes were carried out in {later - earlier:.4f} s"
print(f"{len(write_times)} writes in {write_times[-1] - write_times[0]:.1f} s after the stall")
