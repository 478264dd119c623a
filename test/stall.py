#!/usr/bin/env python3
"""Pushes with the built program, $PROGRAM, through a real HTTP gateway that stalls.

From its first page write, the gateway takes in calls but handles none for a while. It then handles
them all, including those whose connection has closed.
"""
import os
import subprocess
import time

import harness

STALL_SECONDS = int(os.environ.get("STALL_SECONDS", 13))
DEVICE_COUNT = int(os.environ.get("DEVICE_COUNT", 2))
RATE = int(os.environ.get("RATE", 2))

harness.write_layout(1, image_size=16, page_size=4, settings={"gain": (4, 4), "rate": (8, 4)})
harness.write_layout(2, image_size=16, page_size=4, settings={"gain": (8, 4), "rate": (4, 4)})
images = {f"pump-{n + 1}": bytearray(b"\1\0\0\0GGGGRRRR\0\0\0\0") for n in range(DEVICE_COUNT)}
write_times = []


class StallingGateway(harness.Gateway):
    def write(self, device, index, page):
        if not write_times:
            time.sleep(STALL_SECONDS)
        write_times.append(time.monotonic())
        return super().write(device, index, page)


command = harness.start(StallingGateway(images, page_size=4), RATE)
run = subprocess.run(command, capture_output=True, text=True, timeout=300)
assert (run.returncode, run.stderr) == (0, ""), run
assert run.stdout.endswith(f"\n{DEVICE_COUNT} updated, 0 already up to date, 0 failed\n"), run
assert all(image == b"\2\0\0\0RRRRGGGG\0\0\0\0" for image in images.values()), images
harness.assert_within_limit(write_times, RATE)
print(f"{len(write_times)} writes in {write_times[-1] - write_times[0]:.1f} s after the stall")
