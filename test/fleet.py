#!/usr/bin/env python3
"""Moves a large fleet with the built program, $PROGRAM, through a real HTTP gateway, and back.

The gateway drops some acknowledgments, and the first run in each direction is killed partway.
Then it's all done again with --verify, on sensors that don't keep some of their pages.
"""
import json
import os
import random
import subprocess
import threading
import time
from http.server import BaseHTTPRequestHandler, ThreadingHTTPServer

DEVICE_COUNT = int(os.environ.get("DEVICE_COUNT", 100))
IMAGE_SIZE = 4096
PAGE_SIZE = 64
RATE = 1000
MARKER_OFFSET = 0
KILL_AT_WRITE = 1500

rng = random.Random(1)
sizes = {f"setting{n}": rng.randint(1, 8) for n in range(600)}


def write_layout(version, names):
    """Packs the settings in this order after the marker, and returns their offsets."""
    offsets, end = {}, MARKER_OFFSET + 1
    for name in names:
        offsets[name] = end
        end += sizes[name]
    layout = {
        "image_size": IMAGE_SIZE,
        "page_size": PAGE_SIZE,
        "marker": {"offset": MARKER_OFFSET, "value": f"{version:02x}"},
        "settings": {name: {"offset": offsets[name], "size": sizes[name]} for name in names},
    }
    with open(f"v{version}.json", "w") as file:
        json.dump(layout, file)
    return offsets


def image_of(version, offsets, values):
    image = bytearray(IMAGE_SIZE)
    image[MARKER_OFFSET] = version
    for name, value in values.items():
        image[offsets[name]:offsets[name] + len(value)] = value
    return image


old_offsets = write_layout(1, list(sizes))
new_offsets = write_layout(2, rng.sample(list(sizes), len(sizes)))
images, targets = {}, {}
for number in range(DEVICE_COUNT):
    device = f"00:1b:{number:04x}"
    values = {name: rng.randbytes(size) for name, size in sizes.items()}
    images[device] = image_of(1, old_offsets, values)
    targets[device] = image_of(2, new_offsets, values)
originals = {device: bytes(image) for device, image in images.items()}

lock = threading.Lock()
write_times, violations = [], []
is_worn, dropped = False, set()
unacknowledged = {device: set() for device in images}
time_to_kill = threading.Event()


class Gateway(BaseHTTPRequestHandler):
    protocol_version = "HTTP/1.1"
    disable_nagle_algorithm = True

    def device(self):
        return self.path.split("/")[2].replace("%3A", ":")

    def do_GET(self):
        with lock:
            image = bytes(images[self.device()])
            unacknowledged[self.device()].clear()  # Reading a page back confirms it too.
        self.send_response(200)
        self.send_header("Content-Length", str(len(image)))
        self.end_headers()
        self.wfile.write(image)

    def do_PUT(self):
        device, index = self.device(), int(self.path.split("/")[4])
        page = self.rfile.read(int(self.headers["Content-Length"]))
        if len(page) != PAGE_SIZE:
            return  # The program was killed while it sent this.
        place = slice(index * PAGE_SIZE, (index + 1) * PAGE_SIZE)
        with lock:
            write_times.append(time.monotonic())
            if len(write_times) == KILL_AT_WRITE:
                time_to_kill.set()
            if images[device][place] == page and index not in unacknowledged[device]:
                violations.append(f"{device}: page {index} was sent, but hadn't changed")
            held = images[device][place]
            images[device][place] = page
            unacknowledged[device].discard(index)
            if index == MARKER_OFFSET // PAGE_SIZE:
                if unacknowledged[device] or images[device] != targets[device]:
                    violations.append(f"{device}: the marker page wasn't last")
            if is_worn and len(write_times) % 37 == 0 and (device, index) not in dropped:
                dropped.add((device, index))
                images[device][place] = held
            if len(write_times) % 499 == 0:
                unacknowledged[device].add(index)
                self.close_connection = True
                return
        self.send_response(204)
        self.end_headers()

    def handle(self):
        try:
            super().handle()
        except ConnectionError:
            pass  # The program was killed.

    def log_message(self, *_):
        pass


ThreadingHTTPServer.request_queue_size = 64
server = ThreadingHTTPServer(("127.0.0.1", 0), Gateway)
threading.Thread(target=server.serve_forever, daemon=True).start()
os.mkdir("state")
command = [
    os.environ["PROGRAM"], "--gateway", f"http://127.0.0.1:{server.server_port}",
    "--rate", str(RATE), "--from", "v1.json", "--to", "v2.json", "--state", "state", *images,
]


def saved_originals():
    return [name for name in os.listdir("state") if name.endswith(".bin")]


def kill_and_finish(command):
    """Runs the command until it's killed, and then again, to bring each device to its target."""
    write_times.clear()
    dropped.clear()
    time_to_kill.clear()
    first = subprocess.Popen(command, stdout=subprocess.DEVNULL)
    was_reached = time_to_kill.wait(60)
    first.kill()
    first.wait()
    assert was_reached, "the first run stopped writing"
    assert saved_originals(), "the kill should have left some device partway"

    second = subprocess.run(command, capture_output=True, text=True, timeout=300)
    assert (second.returncode, second.stderr) == (0, ""), second
    lines = second.stdout.splitlines()
    assert sorted(line.split(": ")[0] for line in lines[:-1]) == sorted(images), lines
    assert lines[-1].endswith(" 0 failed"), lines[-1]
    assert all(line.endswith(", verified") == is_worn for line in lines if "written" in line), lines
    assert bool(dropped) == is_worn

    assert not violations, violations
    assert images == targets, "a setting lost its value"
    assert not saved_originals()
    for earlier, later in zip(write_times, write_times[RATE:]):
        assert later - earlier >= 1, f"{RATE + 1} writes arrived within {later - earlier:.4f} s"
    print(f"{lines[-1]}; {len(write_times)} writes in {write_times[-1] - write_times[0]:.1f} s")


converted = targets
for is_worn in [False, True]:
    options = ["--verify"] if is_worn else []
    targets = converted
    kill_and_finish([*command, *options])
    assert all(os.path.exists(f"state/{device}.bak") for device in images)

    targets = originals
    kill_and_finish([*command, *options, "--undo"])
    assert not [name for name in os.listdir("state") if name.endswith(".bak")]
    for device, original in originals.items():
        with open(f"state/{device}.undone", "rb") as file:
            assert file.read(IMAGE_SIZE) == original, device
