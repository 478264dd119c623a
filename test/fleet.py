#!/usr/bin/env python3
"""Moves a large fleet with the built program, $PROGRAM, through a real HTTP gateway, and back.

The gateway drops some acknowledgments, and the first run in each direction is killed partway.
Then it's all done again with --verify, on sensors that don't keep some of their pages.
"""
import os
import random
import subprocess
import threading
import time

import harness

DEVICE_COUNT = int(os.environ.get("DEVICE_COUNT", 100))
IMAGE_SIZE = 4096
PAGE_SIZE = 64
RATE = 1000
KILL_AT_WRITE = 1500

rng = random.Random(1)
sizes = {f"setting{n}": rng.randint(1, 8) for n in range(600)}


def pack_layout(version, names):
    """Packs the settings in this order after the marker, and returns their offsets."""
    offsets, end = {}, 1
    for name in names:
        offsets[name] = end
        end += sizes[name]
    settings = {name: (offsets[name], sizes[name]) for name in names}
    harness.write_layout(version, IMAGE_SIZE, PAGE_SIZE, settings)
    return offsets


def image_of(version, offsets, values):
    image = bytearray(IMAGE_SIZE)
    image[0] = version
    for name, value in values.items():
        image[offsets[name]:offsets[name] + len(value)] = value
    return image


old_offsets = pack_layout(1, list(sizes))
new_offsets = pack_layout(2, rng.sample(list(sizes), len(sizes)))
images, targets = {}, {}
for number in range(DEVICE_COUNT):
    device = f"00:1b:{number:04x}"
    values = {name: rng.randbytes(size) for name, size in sizes.items()}
    images[device] = image_of(1, old_offsets, values)
    targets[device] = image_of(2, new_offsets, values)
originals = {device: bytes(image) for device, image in images.items()}

write_times, violations = [], []
is_worn, dropped = False, set()
unacknowledged = {device: set() for device in images}
time_to_kill = threading.Event()


class FlakyGateway(harness.Gateway):
    def read(self, device):
        unacknowledged[device].clear()  # Reading a page back confirms it too.
        return super().read(device)

    def write(self, device, index, page):
        image, place = images[device], self.place(index)
        write_times.append(time.monotonic())
        if len(write_times) == KILL_AT_WRITE:
            time_to_kill.set()
        if image[place] == page and index not in unacknowledged[device]:
            violations.append(f"{device}: page {index} was sent, but hadn't changed")
        held = image[place]
        image[place] = page
        unacknowledged[device].discard(index)
        if index == 0 and (unacknowledged[device] or image != targets[device]):
            violations.append(f"{device}: the marker page wasn't last")
        if is_worn and len(write_times) % 37 == 0 and (device, index) not in dropped:
            dropped.add((device, index))
            image[place] = held
        if len(write_times) % 499 == 0:
            unacknowledged[device].add(index)
            return False
        return True


command = harness.start(FlakyGateway(images, PAGE_SIZE), RATE)


def saved_originals():
    return [name for name in os.listdir("state") if name.endswith(".bin")]


def kill_and_finish(command):
    """Runs the command until it's killed, and then again, to bring each device to its target."""
    write_times.clear()
    dropped.clear()
    time_to_kill.clear()
    first = subprocess.Popen(command, stdout=subprocess.DEVNULL)
    was_reached = time_to_kill.wait(60)
    first.kill()
    first.wait()
    assert was_reached, "the first run stopped writing"
    assert saved_originals(), "the kill should have left some device partway"

    second = subprocess.run(command, capture_output=True, text=True, timeout=300)
    assert (second.returncode, second.stderr) == (0, ""), second
    lines = second.stdout.splitlines()
    assert sorted(line.split(": ")[0] for line in lines[:-1]) == sorted(images), lines
    assert lines[-1].endswith(" 0 failed"), lines[-1]
    assert all(line.endswith(", verified") == is_worn for line in lines if "written" in line), lines
    assert bool(dropped) == is_worn

    assert not violations, violations
    assert images == targets, "a setting lost its value"
    assert not saved_originals()
    harness.assert_within_limit(write_times, RATE)
    print(f"{lines[-1]}; {len(write_times)} writes in {write_times[-1] - write_times[0]:.1f} s")


converted = targets
for is_worn in [False, True]:
    options = ["--verify"] if is_worn else []
    targets = converted
    kill_and_finish([*command, *options])
    assert all(os.path.exists(f"state/{device}.bak") for device in images)

    targets = originals
    kill_and_finish([*command, *options, "--undo"])
    assert not [name for name in os.listdir("state") if name.endswith(".bak")]
    for device, original in originals.items():
        with open(f"state/{device}.undone", "rb") as file:
            assert file.read(IMAGE_SIZE) == original, device
