# layout-push

layout-push moves a fleet of sensors to a new parameter layout, through a gateway that takes only so many writes a second. It reads each sensor's settings, converts them, and sends only the pages that changed. That's called a push, and it can be verified and undone.

- A sensor, or device, keeps its settings in an **image** of a fixed size, which is written a **page** at a time.
- A **layout** is a JSON file that says where each setting is in the image.
- The **marker** is the bytes of the image that say which layout it's in. Its page is written last.
- A **saved original** is a copy of the image from before a push. It's kept as DEVICE.bin in a folder that you name, while that push or its undo is unfinished.
- A **backup** is the same copy once the push has finished, and is named DEVICE.bak.

## A first push
You need `stet` and Python 3. The old layout is example/v1.json:

```json
{
  "image_size": 16,
  "page_size": 4,
  "marker": {"offset": 0, "value": "01"},
  "settings": {
    "gain": {"offset": 4, "size": 4},
    "rate": {"offset": 8, "size": 4}
  }
}
```

The new one is example/v2.json. It swaps the two settings, and adds a third:

```json
{
  "image_size": 16,
  "page_size": 4,
  "marker": {"offset": 0, "value": "02"},
  "settings": {
    "gain": {"offset": 8, "size": 4},
    "rate": {"offset": 4, "size": 4},
    "mode": {"offset": 12, "size": 4, "default": "00000001"}
  }
}
```

From the top of the checkout, build the program, and start a stand-in gateway whose pump-1 is in v1 and whose pump-2 is already in v2. Then make a state folder, and push:

```sh
stet build -o tmp/layout-push
python3 example/gateway.py 8080 &
mkdir tmp/state
tmp/layout-push --gateway http://127.0.0.1:8080 --rate 20 --state tmp/state \
  --from example/v1.json --to example/v2.json --verify pump-1 pump-2
```

After the build's own lines, you get a line as each device finishes, and then the totals:

```text
pump-2: already up to date
pump-1: updated, 4 pages written, verified
1 updated, 1 already up to date, 0 failed
```

To undo the push, run the same command with `--undo` added. The last two lines here stop the stand-in, and clear up after it.

```sh
tmp/layout-push --gateway http://127.0.0.1:8080 --rate 20 --state tmp/state \
  --from example/v1.json --to example/v2.json --verify --undo pump-1
kill $!
rm -r tmp/state
```

```text
pump-1: restored, 4 pages written, verified
1 restored, 0 with nothing to undo, 0 failed
```

## Running it on a fleet
Build it with `stet release -o out/layout-push`, and keep the files in out/ together. Read [the limits](#limits) first.

| Option | What it's for |
|-|-|
| `--gateway URL` | This is the gateway's address. |
| `--rate N` | This is the gateway's limit, in page writes per second. |
| `--from FILE`, `--to FILE` | These are the old and new layouts, even in an undo. |
| `--state FOLDER` | This holds the saved originals and backups. |
| `--parallel N` | It works on this many devices at once, 8 by default. |
| `--verify` | It reads each image back after writing it. |
| `--undo` | It puts each device back as it was before the push. |
| `--force` | It lets an undo mend one damaged sensor. |

**If a push or an undo is interrupted, run it again with the same folder.** Until then a sensor may hold pages of both layouts, and what it does with them is up to its firmware. Its saved original may be the only copy of a setting, so don't delete it.

Make the folder yourself, and only before a gateway's first push. Use one for each gateway, and keep nothing else in it. A run doesn't start if the folder is missing, or if another run is using it.

The exit code is 0 if every device is in the new layout (or the old one, after an undo), 1 if any failed, 2 if the run couldn't start, and 3 if the summary couldn't be written.

### Layouts
Offsets and sizes are in bytes, and values are in hex. The last page may be short. The marker has to be within one page, and nothing may overlap. The two layouts need the same image size, page size and marker position, and different marker values. Settings are matched by name. Each old one has to be in the new layout with the same size, and each new one needs a `default`.

### The gateway
It answers `GET /devices/ID/image` with a 200 and the image's bytes. It acknowledges `PUT /devices/ID/pages/INDEX` with a 200 or 204, once the device has stored the page. Pages count from 0. It can ask for a wait with a 429, or a 503 with Retry-After.

A device has one id, apart from case. So `a:1` and `a-1` are two devices, while `a:1` and `A:1` may be one.

A write that gets no answer in 10 seconds, or whose connection breaks, goes on counting toward `--rate`, since a stalled gateway may carry it out later. It stops counting a second after the gateway answers a call that was made after that, which may be an extra read. If the gateway stays silent, the devices fail and the run ends.

### Verifying
A sensor with worn memory can acknowledge a page and not keep it. **Without `--verify`, it's still called updated or restored,** and a setting may then be only in the state folder. With it, the image is read back before the marker page is sent and again afterward. A wrong page is sent again, up to three writes in all, and counts once in the line. A device that gets no write isn't checked.

### Undoing
An undo works from the device's saved original, or else from its backup. It sends the pages that differ, and then sets that file aside as DEVICE.undone, in place of any earlier one. It also sets a saved original aside if there's nothing to undo.

**An undo needs the layouts as they were, slips included,** since it works out from them what the push left. So undo first, and mend the layout afterward.

Each push that finishes replaces the device's backup, so only the latest can be undone. Early versions of this program left no backup. You may delete one when no run is using the folder, but it's the only copy of the bytes that its push overwrote.

Each file holds the image, then 16 bytes for its marker's offset and size, and then the word `undo` if an undo has begun. The id is in lower case in the names of .bak and .undone files.

## When a device fails
| Its line says | What that means, and what to do |
|-|-|
| `can't read its image`, `its image has 12 bytes, not 16` or `its marker is 00, which is neither layout's` | Nothing was written. Check the gateway, the id and the layouts. |
| `page 1 wasn't acknowledged` | Run it again. If the device had no saved original, every try at its first write got a 4xx other than 408, and it then read back unchanged, the run **never began**. It leaves no DEVICE.bin and keeps the backup, so you can change the settings. |
| `page 0 didn't keep its bytes` | That's the lowest page that's still wrong. One that goes wrong after the marker page was sent isn't sent again. |
| `page 3 changed, though it wasn't written` | That's the lowest such page, and the device gets no more writes, whatever else is wrong. |
| `can't verify it` | The image couldn't be read back, or has the wrong size. |
| `a push to another layout is unfinished` | Nothing has changed. Finish that push, or undo it. |
| `an undo is unfinished` | Run the undo again. The same push can only go on if the device has the old marker or is exactly converted, and that ends the undo. |
| `there's no backup from that push` | Nothing has changed. It wasn't pushed with this folder, or its backup has been replaced or deleted. |
| `its image isn't as that push left it` | Nothing has changed. The undo would lose a later change, or a page has gone wrong, or the layouts aren't the push's. |
| `its image doesn't match the one saved by an unfinished push` | A page is from neither image, or DEVICE.bin has the wrong size. Keep that file, and force an undo if the sensor is damaged. Moving the file away is only safe if no page was written. |

**If verifying fails,** DEVICE.bin stays. Run the command again or undo the push, and **use `--verify` for both.** Both are refused if a page holds bytes from neither image, or if a push left the new marker beside a wrong page. Keep the file then, and force an undo.

**If a sensor turns out not to have been restored,** rename DEVICE.undone to DEVICE.bin, and undo with `--verify`. Do that before you push to the sensor again, or copy the file, since the next undo replaces it.

### Forcing an undo
The program can't tell a damaged page from a setting that you changed. If you know that it's damage, undo just that device with `--undo --force --verify`. That goes on where it would say `its image isn't as that push left it`, and lifts no other refusal. **Every byte goes back to what it was before the push, and no copy is kept of what it overwrites.** So check first that the file is this sensor's. A forced undo that stops may need forcing again.

### If a saved original may be another device's
A push says `its saved original may be another device's, or a page has gone wrong` if the two have different markers, unless the device is exactly what this push makes of that original. Nothing has changed, and the file may hold the only copy of a setting.

1. Run the push that saved the file again, with the same layouts, on every gateway that this folder has been used with. Start with the one whose push failed. Once it finishes, the file becomes a backup.
2. If the file is still there, compare its settings with the sensor's to check that it's this sensor's. Check too that no sensor with this id at another site is half converted.
3. If it's this sensor's and a page has gone wrong, force an undo and push again.
4. If the sensor has every setting that it should, as when it changed one itself after its last acknowledgment was lost, move the file out of the folder and keep it.

## Limits
These can cost a setting, often with no warning:
- **A wrong folder that exists.** A push with it converts a half-converted sensor as if it were whole, and `--verify` doesn't notice. One folder for two gateways can do the same, and lose the original too, if they have sensors with the same id and image.
- **A change that matches the conversion, after a run that wrote or was killed.** While a sensor has a DEVICE.bin, a page that's as in the conversion is taken for the push's own, so the next run reverses your change. The same goes after a first write that may have been carried out, as with a timeout or a 5xx. Finish or undo the push before you change a setting.
- **A garbled marker.** Every later push and undo refuses a sensor that has neither layout's marker, even with `--force`. Keep its files, and mend the marker some other way.
- **A change during a run.** A setting that changes after its sensor was read can be overwritten, and isn't in the backup. A wait that the gateway asks for can make that gap a day or more.
- **A wrong original.** Nothing checks the first read or DEVICE.bin, so one wrong bit in either is written to the sensor and called verified.
- **A sensor with two ids.** If both are named, it can be converted twice in one run.
- **A cache in front of the gateway.** Reads don't ask for a fresh copy. Given a stale one, an undo can say `nothing to undo` of a half-converted sensor, even with `--verify`. Its original is then only in DEVICE.undone.
- **A page that an earlier run dropped.** If a push without `--verify` has finished, a later one with it says `already up to date` and checks nothing. A forced undo can mend the sensor from its backup.

These can take the gateway over its limit, or fail sound sensors:
- **Restarting during a stall.** The writes that the gateway holds from the earlier run aren't counted, so it can get twice its limit.
- **A proxy's 504.** That counts as an answer, though the gateway behind it may still hold the write, and later carry out many at once.
- **A 429 whose body stalls.** Its wait only begins when that call times out, and other calls go on until then.
- **A slow gateway.** Calls that wait 10 seconds in its queue time out, and their retries lengthen it, so the whole fleet can fail. Lower `--parallel`. A `--rate` above the real limit can fail sensors too, and an image that takes over 10 seconds to arrive can't be read at all.
- **A write that's held too long.** A gateway that answers newer calls while it holds an older write, or holds one past the end of a run, can go over its limit, or overwrite a later push or undo.

## What's proved
The compiler proves these rules about what's sent, acknowledged and read. Without `--verify`, nothing shows that a sensor kept a page.

- **Converting.** Every setting keeps its value, at its new offset. New settings get their defaults, the marker is set, and no other byte changes. The pages found to differ are exactly those that do, in increasing order.
- **Sending.** A push or an undo sends only the pages that differ, and only after saving the original. The marker page waits until all the others have been acknowledged, and none follows it. A device is only called updated or restored if each of those pages got a 200 or 204.
- **Pushing.** A push only writes to a device with the right size and the old marker. It only calls one up to date that has the new marker, and that's exactly the conversion of its saved original if it has one. It never loads a backup, or takes a half-restored device for whole.
- **Undoing.** Unless it's forced, an undo only writes to a device that's as a push or an undo could have left it. It's only forced in a run with `--force` and one device. A device has nothing to undo only if it has the old marker, and is exactly its saved original if it has one.
- **Resuming.** Wherever a push stops, the device has the new marker, or is in a state that the same push accepts. Wherever an undo stops, it's in one that the same undo accepts. Once a run has read a device in such a state, it only fails if a page isn't acknowledged, a file can't be loaded or saved, or verifying fails.
- **Files.** No other image is saved over a saved original, and one that can't be read isn't taken to be missing. It only goes once its push or undo has finished or isn't needed, or if the run that saved it never began. An undo deletes no file, and nothing makes the folder.
- **Verifying.** A device is only called verified if its whole image was read back right after its last write. The marker page is only sent if the other changed pages last read back right. Nothing is written once a page that needs no write has read back changed. Apart from retries, a page is sent three times at most, or once without `--verify`.
- **The rate limit.** No second, wherever it begins, has more writes under way than `--rate`, counting retries and unanswered writes. No write starts in the first second after the run gets the folder, or while the run is paused.

### Where the proofs stop
- The rate limit is proved for one run. It relies on nobody else writing through the gateway, and on the gateway counting a write before it answers either that write or a call made after the pusher gave up on it. That the clock never goes back is checked on every write and every answer.
- The other rules are proved for one push or undo of one device, given what the gateway and the disk answer. They rely on a device storing a page whole or not at all, on its not changing its own image, and on no write from an earlier run arriving late.
- Verifying relies on the gateway reading the device's own memory, and can't tell that a page will go wrong later. A device that has the new marker and no saved original is called up to date with no check of its settings.
- A file records neither its gateway nor anything of its layouts but the marker's place, so a later run has to use the same folder, gateway and id. Another site's device with that id is taken for the same one if its image is the original, its conversion or a mix of their pages. A file with just an image, as early versions saved, is taken to have its marker where the run's layouts do.
- Nothing is proved about Stet's HTTP client or file calls beyond what Stet claims of them, or that a run ends and doesn't crash.

## What's only tested
`stet test --scripts` tests these, against fake gateways, and also runs the example above.

- Whole series of pushes and undos lose no setting, and agree with a plain model, in src/main_model.tests. An undo finds the image that its push began with, and that image stays in the folder. An older backup stays, and no run reads DEVICE.undone.
- Each device has files of its own, which outlast a kill or a power cut, and aren't missed by an id in another case.
- The whole rate can be used, devices take turns, and the run pauses when the gateway asks. The limit holds for two runs that share a folder, and across a restart if the gateway holds no write from before it.
- An unanswered write does stop counting, with extra reads only when they're needed. A silent device or gateway doesn't make other devices fail, or keep the run from ending.
- The HTTP calls are made, to the right addresses, and a good image isn't turned down. Waits, retries and answers that break off are handled as NOTES.md says, and only an unacknowledged write is retried.
- Each refused first write is recognized, and the image is then read again.
- A wrong page does get its second and third writes, and a right one isn't sent again.
- Options and layouts are read correctly, and a missing folder stops the run. The lines give the right reasons, pages and totals, and the exit code is right.
