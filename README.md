# layout-push

Moves a fleet of sensors to a new parameter layout. It reads each device's image through a gateway, converts it, and sends only the pages that changed. It keeps to the gateway's rate limit, and writes the page with the version marker last. A push can be verified, and undone.

## Running it
`stet release -o out/layout-push` builds it. Keep the files in out/ together.

    mkdir state  # only before a gateway's first push
    out/layout-push --gateway http://localhost:8080 --rate 20 \
      --from v1.json --to v2.json --state state pump-1 pump-2 pump-3

It prints a line as each device finishes, and then the totals:

    pump-2: already up to date
    pump-3: FAILED: can't read its image (answered 404)
    pump-1: updated, 3 pages written
    1 updated, 1 already up to date, 1 failed

- `--rate` is the gateway's limit, in page writes per second.
- `--state` is a folder that keeps each device's original image, as DEVICE.bin, until the device is updated, and then keeps it as a backup. The 16 bytes after the image give its marker's offset and size, and the word `undo` follows them once an undo has begun. **If a push or an undo is interrupted, run it again with the same folder,** since that file may hold the only copy of a setting. A run doesn't make the folder, and doesn't start if it's missing. Use one for each gateway, and keep nothing else in it. Only one run can use it at a time.
- `--parallel` is how many devices to work on at once, 8 by default.
- `--verify` reads the image back after writing (see below).
- `--force` lets an undo mend one damaged sensor (see below).

If a device had no saved original, and every try at its first write gets a 4xx other than 408, its image is read once more. If that's unchanged, the push or undo never began. The device's line still says that it failed, but no DEVICE.bin is left and its backup stays, so you can change its settings.

It exits with 0 if every device is in the new layout (or the old one, after an undo), 1 if any failed, 2 if it couldn't start, and 3 if the summary couldn't be written.

## Verifying
A sensor with worn memory can acknowledge a page and not keep it. Add `--verify` to a push or an undo to find such sensors.

    out/layout-push --gateway http://localhost:8080 --rate 20 \
      --from v1.json --to v2.json --state state --verify pump-1 pump-2 pump-3 pump-4

    pump-1: updated, 4 pages written, verified
    pump-2: already up to date
    pump-3: FAILED: page 0 didn't keep its bytes
    pump-4: FAILED: can't verify it (answered 403)
    1 updated, 1 already up to date, 2 failed

An undo's line is like `pump-1: restored, 1 page written, verified`.

It reads the image back before it sends the marker page, and again afterward, and sends again any page that isn't as it was written. So a sensor that drops a setting doesn't get the marker. A page gets three acknowledged writes at most, and counts once in the line. Each page that needs no write has to read back as it was first read. A device that gets no write isn't checked.

| The line says | Why |
|-|-|
| `page 0 didn't keep its bytes` | It's the lowest page that's still wrong. A page that only goes wrong once the marker page has been sent isn't sent again, since the marker page has to be last. |
| `page 3 changed, though it wasn't written` | It's the lowest page that needed no write, and isn't as it was first read. The device gets no more writes, whatever else is wrong. |
| `can't verify it (…)` | The image couldn't be read back, or has the wrong size, as in `(its image has 12 bytes, not 16)`. |

After any of these, the push or undo is unfinished, and DEVICE.bin stays. Run it again, or undo the push, and **use `--verify` for both.** Without it, an undo says `restored` even if the sensor drops its pages. Both are refused if a page holds bytes from neither image, or if a push left the new marker beside a wrong page. Keep the file then, since it has the sensor's settings, and force an undo.

## Undoing a push
Run the push's command again with `--undo` added. `--from` and `--to` stay as they were.

    out/layout-push --gateway http://localhost:8080 --rate 20 \
      --from v1.json --to v2.json --state state --undo pump-1 pump-2 pump-3

    pump-1: restored, 4 pages written
    pump-2: nothing to undo, its marker is 01
    pump-3: FAILED: there's no backup from that push
    1 restored, 1 with nothing to undo, 1 failed

It works from the device's saved original if its push is unfinished, and otherwise from its backup. It sends the pages that differ, with the marker page last, and then sets aside the file that it worked from as DEVICE.undone, with the id in lower case. That replaces any earlier one. A saved original is also set aside if there's nothing to undo.

No run reads DEVICE.undone. If a sensor turns out not to have been restored, rename the file to DEVICE.bin, which makes it a saved original again, and undo with `--verify`. Do that before you push to the sensor again, or copy the file, since the next undo replaces it.

**An undo needs the layouts as they were, slips included,** since it works out from them what the push left. So undo first, and mend the layout afterward.

With these failures, no page or file has changed:

| The line says | Why |
|-|-|
| `a push to another layout is unfinished; finish that one first` | The device's saved original lacks the old marker. Finish that push, or undo it. |
| `there's no backup from that push` | It wasn't pushed with this folder, or its backup has been replaced or deleted. |
| `its image isn't as that push left it` | It has changed since, and the undo would lose that change. Or a page has gone wrong, or the layouts aren't the push's. |

If an undo stops partway, run it again. Until then the device may have the new marker and pages of both layouts, so its image is kept as DEVICE.bin, like any saved original, and mustn't be deleted. The same push can still go on if the device has the old marker, or find it exactly converted, and either ends the undo. Otherwise a push fails, usually with:

    pump-1: FAILED: an undo is unfinished; run it again first

### Forcing an undo
The program can't tell a damaged page from a setting that you changed. If you know that it's damage, add `--force` to the undo, and name just that device.

    out/layout-push --gateway http://localhost:8080 --rate 20 \
      --from v1.json --to v2.json --state state --undo --force --verify pump-1

It goes on where it would say `its image isn't as that push left it`, and lifts no other refusal. **Every byte goes back to what it was before the push, and no copy is kept of what it overwrites.** So check first that the file is this sensor's. A forced undo that stops may need forcing again.

### Backups
A device's backup is DEVICE.bak in the `--state` folder, with the id in lower case. There's one for each device, and each push that finishes replaces it, so only the latest finished push can be undone. Pushes that were finished by earlier versions of this program left none.

A .bak file may be deleted once you're sure that you won't undo its push, at any time when no run is using the folder. No push reads it, and no unfinished undo needs it. But it's the only copy of the bytes that the push overwrote.

## If a saved original may be another device's
    pump-1: FAILED: its saved original may be another device's, or a page has gone wrong; keep pump-1.bin

The device has one of the run's two markers, and its saved original has a different one. If the original has the old marker and the device is exactly its conversion, the device is up to date and the file becomes its backup. Otherwise you get this line, nothing is written to the device, and the file stays as it was. It may hold the only copy of a setting.

1. Find every gateway that this folder has been used with, and run the push that saved the file again on each, with the same layouts. Start with the one whose push failed. Once that push finishes, or finds that it had, the file becomes a backup.
2. If the file is still there, check that it's this sensor's, and that no sensor with this id at another site is half converted. The file starts with the image in its old layout, so compare its settings with the sensor's.
3. If it's this sensor's and a page has gone wrong, force an undo and push again.
4. If the sensor has every setting that it should, as when it changed one itself after a push whose last acknowledgment was lost, move the file out of the folder and keep it.

## A layout
Offsets and sizes are in bytes, and values are in hex. This is a v2.json:

```json
{
  "image_size": 256,
  "page_size": 32,
  "marker": {"offset": 0, "value": "0002"},
  "settings": {
    "gain": {"offset": 64, "size": 4},
    "mode": {"offset": 32, "size": 1, "default": "01"}
  }
}
```

The marker has to be within one page, and nothing may overlap. The two layouts need the same image size, page size and marker position, and different marker values. Settings are matched by name. Each old one has to be in the new layout with the same size, and each new one needs a `default`.

## The gateway
| Request | Answer |
|-|-|
| `GET /devices/ID/image` | 200, with the image's bytes |
| `PUT /devices/ID/pages/INDEX`, with the page's bytes. Pages count from 0 | 200 or 204, once the device has stored the page |

The gateway can ask for a wait with a 429, or a 503 with Retry-After.

A device has one id, apart from case. So `a:1` and `a-1` are two devices, while `a:1` and `A:1` may be one.

A write that has had no answer in 10 seconds goes on counting toward `--rate`, since a stalled gateway may carry it out later. So does one whose connection breaks with no answer. It stops counting a second after the gateway answers, with any status, a call that was made after the pusher gave up on it. The pusher may read an image again to get such an answer. If the gateway stays silent, the devices fail and the run ends.

**That rule has a limit.** A gateway that answers newer calls while it holds an older write, or that holds one past the end of a run, can still go over its limit or overwrite a later push or undo.

## Limits
These can cost a setting, often with no warning:
- **A wrong folder that exists.** A push with it converts a half-converted sensor as if it were whole, and `--verify` doesn't notice. One folder for two gateways can do the same, and lose the original too, if they have sensors with the same id and image.
- **A change that matches the conversion, after a run that wrote or was killed.** While a sensor has a DEVICE.bin, a page that's as in the conversion is taken for the push's own, so the next run reverses your change. The same goes after a first write that may have been carried out, as with a timeout or a 5xx. Finish or undo the push before you change a setting.
- **A garbled marker.** Every later push and undo refuses a sensor that has neither layout's marker, even with `--force`. Keep its files, and mend the marker some other way.
- **A change during a run.** A setting that changes after its sensor was read can be overwritten, and isn't in the backup. A wait that the gateway asks for can make that gap a day or more.
- **A wrong original.** Nothing checks the first read or DEVICE.bin, so one wrong bit in either is written to the sensor and called verified.
- **A sensor with two ids.** If both are named, it can be converted twice in one run.
- **A cache in front of the gateway.** Reads don't ask for a fresh copy. Given a stale one, an undo can say `nothing to undo` of a half-converted sensor, even with `--verify`. Its original is then only in DEVICE.undone.
- **A page that an earlier run dropped.** If a push without `--verify` has finished, a later one with it says `already up to date` and checks nothing. A forced undo can mend the sensor from its backup.

These can take the gateway over its limit, or fail sound sensors:
- **Restarting during a stall.** The writes that the gateway holds from the earlier run aren't counted, so it can get twice its limit.
- **A proxy's 504.** That counts as an answer, though the gateway behind it may still hold the write, and later carry out many at once.
- **A 429 whose body stalls.** Its wait only begins when that call times out, and other calls go on until then.
- **A slow gateway.** Calls that wait 10 seconds in its queue time out, and their retries lengthen it, so the whole fleet can fail. Lower `--parallel`. A `--rate` above the real limit can fail sensors too, and an image that takes over 10 seconds to arrive can't be read at all.

## What's proved
These rules are about what's sent and acknowledged. **Without `--verify`, nothing shows that a sensor kept a page.** One that drops a page is still called updated or restored, and a setting may then be only in DEVICE.bak or DEVICE.undone.

**Converting**
- The pages found to differ between two images are exactly those whose bytes differ, in increasing order, and there are none for identical images.
- Converting an image keeps every setting's value, at its offset in the new layout. It gives new settings their defaults, sets the new marker, and leaves every other byte as it was.

**Pushing**
- A push only writes to a device whose image has the right size and the old marker. A device is only called up to date if it has the new marker. If it has a saved original, it also has to be exactly that original's conversion. If it has none, its settings aren't checked.
- A push sends only the pages in which the device differs from its converted original, and only after that original has been saved.
- It sends the marker page only after every other changed page has been acknowledged, and no other page after it.
- It counts the device as updated only if the marker page was acknowledged too.
- A device's line is made from the outcome of its own push or undo.
- A page counts as acknowledged exactly when a PUT of its bytes got a 200 or 204 that didn't break off, and an image is only taken from a 200.

**Resuming**
- If a device has a saved original, a push can only go on from that original, and saves no other image over it. Unless both have the old marker, it saves nothing and writes nothing. A file that can't be read, or has the wrong size, isn't taken to be missing.
- A saved original records where its marker is, and layouts of its size that have the marker elsewhere can't load it. A push that can't load the file neither changes it nor writes to the device.
- A push makes a saved original the backup in just two cases: the marker page was acknowledged, or the original has the old marker and the device was read as exactly its conversion. In both it always tries to, unless the device fails `--verify`.
- A push never loads a backup. Nothing but a push or an undo changes those files, and nothing makes their folder.
- A push deletes a saved original, or an undo makes it the backup again, only if that run never began: the device had none before, its one write was refused, and it was then read as it had been at first. In that case it always tries to.
- A write only counts as refused if it got a 4xx other than 408 each time that it was sent. That each such write does count, and that the image is then read, is only tested.
- Wherever a push stops, the device has the new marker, or else is partway: it has the old marker, and each page is as in the original or the conversion.
- Once a device has been read partway, or in the old layout with no saved original, its push fails only if a page isn't acknowledged, its file can't be loaded or saved, or it fails `--verify`.

**Undoing**
- A run with `--undo` never pushes, and one without it never undoes.
- An undo works from the saved original, or from the backup if there's none, and only from one that has the old size and marker.
- Unless it's forced, it only writes to a device that's exactly that image's conversion. With a saved original, if the device has the old marker or an undo is unfinished, it's enough that each page is as in the original or the conversion. It changes no file of a device that it refuses.
- Before its first write, that image has been saved as the device's original, with the note that an undo has begun. So the rules for resuming cover it, and no push calls a half-restored device up to date or converts it as it is.
- It sends only the pages that differ from that image, each with that image's bytes, and the marker page only after all the others have been acknowledged.
- A device counts as restored only if each of its bytes either was as in that image, or is in a page that was acknowledged.
- A device has nothing to undo only if it has the old marker, and either has no saved original or is exactly that original.
- An undo deletes no file. It only sets a saved original aside if the device counts as restored, or has nothing to undo, and then it always tries to.
- Wherever an undo stops, the device is in a state that the next undo accepts, so long as that's forced if this one was. Once a device has been read in such a state, its undo fails only if a page isn't acknowledged, a file can't be loaded or saved, or it fails `--verify`.
- An undo is only forced in a run that has `--force` and one device. Given a saved original, it then accepts any image of the right size with either marker, and given a backup, any with the new marker. All the other rules here hold for it too, as does the rate limit.

**Verifying**
- With `--verify`, a push or an undo that writes succeeds only if its last write was followed by a read that had every byte right. Until then, the device's saved original stays, unless the run never began.
- Nothing more is written to a device once a page that needs no write has been read back changed.
- With `--verify`, the marker page is only sent if the latest read had every other changed page right.
- No page is sent more than three times, apart from retries. That only an unacknowledged write is retried is tested, not proved.
- Verifying only fails if a page isn't acknowledged, the image can't be read back at its size, or the latest read had a page wrong that was written or needed no write.
- Without `--verify`, no page is sent twice and nothing is read back, apart from retries, the rate limit's extra reads and one read after a refused first write.

**The rate limit**
- A run has one count of writes, with `--rate` as its limit. Every page write, including each retry, is in it from before it's sent until it has ended.
- A write that may have been sent, and got no status, doesn't end until a call that was made after it was given up on gets one.
- No second, wherever it begins, has more writes under way than the limit. So the gateway counts no more than that, however slow each one is.
- No write starts in the first second after the run gets the `--state` folder, or while the run is paused. That it pauses when the gateway asks for a wait is only tested.

## Where the proofs stop
- The rate limit is proved for one run. It relies on nobody else writing through the gateway, and on the gateway counting a write before it answers either that write or a call made after the pusher gave up on it. That the clock never goes back is checked on every write and every answer.
- The rules for pushing, resuming and undoing are proved for one push or undo of one device, given what the gateway and the disk answer. They rely on a device storing a page whole or not at all, on its not changing its own image, and on no write from an earlier run arriving late.
- Verifying relies on the gateway reading the device's own memory, and not a copy. It can't tell that a page will go wrong later.
- A saved original or a backup doesn't record its gateway, or anything of its layouts but the marker's place. A later run has to use the same folder, gateway and device id. Another site's device with that id is taken for the same one if its image is the original, its conversion or a mix of their pages.
- A file that holds just an image, as earlier versions saved, is taken to have its marker where the run's layouts do.
- Nothing is proved about Stet's HTTP client or file calls beyond what Stet claims of them, or that a run ends and doesn't crash.

## What's only tested
- That the whole allowance can be used, that devices take turns, and that the limit holds for two runs that share a folder, or across a restart if the gateway holds no write from before it.
- That an unanswered write does stop counting, when the extra reads are made, and that a silent device or gateway doesn't make other devices fail or keep the run from ending.
- That the HTTP calls are made at all, and that a good image isn't turned down. Their addresses, the retries and the waits, and what's done about an answer that breaks off.
- That each device has files of its own, that they outlast a kill or a power cut, and that an id in another case doesn't miss them.
- Whole series of pushes and undos: that they lose no setting, that an undo finds the image that its push began with, and that an older backup stays. That the image that an undo worked from stays in the folder, and that no run reads DEVICE.undone. Which reason a refused device is given.
- That a wrong page does get its second and third writes, that a right one isn't sent again, and which page a failure names.
- Reading the options and the layout files, that a missing folder stops the run, the summary's wording and totals, and the exit code.
