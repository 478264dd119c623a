"""What the scripts here share: the stand-in gateway, the command and the test of the rate limit."""
import json
import os
import sys
from pathlib import Path

ROOT = Path(__file__).resolve().parent.parent
sys.path.insert(0, str(ROOT / "example"))
from gateway import Gateway


def write_layout(version, image_size, page_size, settings):
    """Writes vN.json, whose marker is the byte at 0. `settings` has each one's offset and size."""
    layout = {
        "image_size": image_size,
        "page_size": page_size,
        "marker": {"offset": 0, "value": f"{version:02x}"},
        "settings": {name: {"offset": at, "size": size} for name, (at, size) in settings.items()},
    }
    Path(f"v{version}.json").write_text(json.dumps(layout))


def start(gateway: Gateway, rate):
    """Starts the gateway, and returns the command that pushes all of its devices from v1 to v2."""
    os.mkdir("state")
    return [
        os.environ["PROGRAM"], "--gateway", gateway.serve(), "--rate", str(rate),
        "--from", "v1.json", "--to", "v2.json", "--state", "state", *gateway.images,
    ]


def assert_within_limit(write_times, rate):
    for earlier, later in zip(write_times, write_times[rate:]):
        assert later - earlier >= 1, f"{rate + 1} writes were carried out in {later - earlier:.4f} s"
