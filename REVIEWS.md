# Reviews
The owner has decided on gaps 1 to 15, and README.md lists what's left of them under "Limits".

## 2027-01-07, after `--verify`
**No bug found.** Some gaps can cost a setting, and are listed below for the owner.

Tried with the built program, against a fake gateway over HTTP:
- 36 random pairs of layouts, each with 40 devices and 14 mixed pushes and undos, with dropped pages (under `--verify`), refusals, lost acknowledgments and kills. No setting was lost, no marker went early, and the last undo restored every byte.
- A silent device at `--rate 1`, a busy device, odd Retry-After values, answers that break off, connections that close unannounced, redirects, and a gateway address with a path or a query.
- Layouts with a repeated name, huge numbers or a missing end, and layouts from a pipe. Odd and long ids. A saved original that's cut short or is a link, a state folder that's a link or is replaced in use, two runs at once, and a full standard output.
- 10,000 devices at `--parallel 500` kept to the limit. 5,000 settings take about a second, and 65,000 take 27 s. With `--parallel 600` and only 256 open files allowed, some devices fail with `can't keep its original image`.

### For the owner to decide
I saw each of these, worst first. Each follows from the ticket, or from a gap that README.md or NOTES.md names. The layouts are the ticket's, and pump-1 begins as `01000000 aaaaaaaa bbbbbbbb cccccccc`, so its gain is `aaaaaaaa`.

1. **An undo without `--verify` can delete the only copy of a setting, even on a sensor that has just failed verifying.** pump-1 keeps its first write, and acknowledges the rest without keeping them. A push with `--verify` fails with `page 2 didn't keep its bytes`. An undo without it then says `restored, 1 page written`, exits with 0 and removes pump-1.bin. The sensor holds `01000000 bbbbbbbb bbbbbbbb cccccccc`, and its gain is nowhere. That breaks rules 5 and 10 of NOTES.md, but the ticket wants runs without `--verify` left as they were. With `--verify`, that undo fails and keeps the file. Should an undo keep a copy?
2. **Resuming with another `--state` folder converts a device twice, and calls it verified.** A push stops after page 1, because page 2 gets a 403. Run again with the folder's name mistyped, it makes that folder and says `updated, 2 pages written, verified`. The sensor's gain is now `bbbbbbbb`. The first folder still has the original, but both a push and an undo from there refuse the device. The same happens with one folder for two sites, if the other site's pump-1 has the same image and is pushed in between, and then the original is lost too. Should a new folder have to be asked for, or a folder record its gateway?
3. **"Verified" is printed even if the image that was read back has lost a setting in a page that wasn't written.** Give v1 `mode` at 12 too, so that page 3 is never sent, and push. During an undo with `--verify`, writing page 2 also turns page 3 to `ffffffff`, as erasing a flash sector might. The undo says `restored, 3 pages written, verified`, and removes the only copy of `mode`. The ticket compares only the written pages, but rule 10 of NOTES.md says every byte. Should the others get a warning, or keep the file?
4. **After a failure to verify, the next run can advise deleting the only good copy.** Page 2 reads back right, and returns to its old bytes when the marker is written. The push fails, as NOTES.md's open question says. Run again, it says `its saved original may be another device's; run that push again, or delete pump-1.bin from the state folder`. Running it again can't help, an undo is refused, and the gain is only in that file. One stuck bit in a setting that shares the marker's page ends the same way.
5. **Nothing can mend a sensor that `--verify` finds to have garbled a page.** Page 2 is stored as `aaaaaaab`, three times. Even once the sensor is sound, a push says `its image doesn't match the one saved by an unfinished push`, and an undo says `its image isn't as that push left it`. One garbled write is enough, if the read after it is refused. The sensor stays half converted.
6. **`--verify` doesn't find the sensor that the ticket describes, if it was already pushed.** A push without `--verify` has page 2 dropped. A later push with it says `already up to date` and exits with 0, with the gain wrong. An undo is refused, though pump-1.bak has the gain.
7. **Restarting while the gateway is stalled can double its limit.** At `--rate 5`, the gateway holds five writes, and the run is stopped and started again. When the gateway wakes, it carries out those five, answers the new run's reads, and gets five more: ten in one second. README.md names this limit, but the spec and rule 4 of NOTES.md have no exception.

## 2027-01-07, a second look
**No bug found.** Eight more gaps are listed below for the owner, and the first four give a sensor a wrong setting without warning.

Tried with the built program, against a fake gateway, where the review above didn't look:
- Three layouts at once: 40 random fleets of 30 devices, each with 25 pushes and undos between any two of them, backward too where that's allowed, with refusals and lost acknowledgments. No line of success was false, and undoing at the end left every device whole, with its settings.
- A disk error, a full disk and a kill at each write, sync, rename and removal of a push and an undo, 96 cases in all. The next push or undo always finished, and an undo then restored every byte.
- HTTPS with a trusted and an untrusted certificate, IPv6, HTTP/1.0, 1xx answers, chunks, gzip, doubled answers, a 17 MB acknowledgment, and kept connections that a reboot or a firewall has dropped.
- Ctrl-C, a hangup and a 13-second suspension while busy. Standard streams that are closed, or read slowly.
- Images of 16 to 64 MB, and one of 65,536 pages, each pushed and undone with `--verify`. No run took more than about 4 s.
- Misspelled, repeated and extreme options, odd hex and encodings in a layout, and a folder, a pipe or a broken link in place of DEVICE.bin.

### For the owner to decide
I saw each of these, worst first. They're numbered on from the list above, and use its layouts and pump-1.

8. **A change made after a failed push can be taken for the push's own, and reversed.** pump-1 is `01000000 00000001 00000000 cccccccc`, and a push fails because its first write gets a 403. Nothing was written, and the engineer later sets the gain to 0. That page now happens to match the conversion, which puts the rate of 0 there. The next push says `updated, 3 pages written, verified`, and the gain is 1 again. An undo in its place says `restored, 1 page written, verified`, and also sets it back to 1. Rule 9 of NOTES.md allows this, but it's easy to meet with small pages and settings that are often 0 or 1. Should the file record which pages may have been sent?
9. **A setting that changes while its device is waiting is lost.** The first write gets a 429 with a wait of 5 s, during which the gain becomes `dddddddd`. The push says `updated, 4 pages written, verified`, with the old gain, and the new one isn't in the backup either. NOTES.md assumes that this doesn't happen, but a wait can last a day. Should the image be read again after one?
10. **Nothing checks the original itself, even with `--verify`.** If the first read has one wrong bit, the push says `updated, 4 pages written, verified`, with a gain of `aaaaaaab`, and has overwritten the right one. A push also ends `verified` with that gain if it stopped after page 1, and that bit then flips in pump-1.bin. Should `--verify` read the image twice before writing, and the file have a checksum?
11. **A sensor that has two ids can be converted twice in one run.** The gateway also knows pump-1 as serial-77, both are named, and serial-77's read is answered after pump-1's page 2 is written. At `--rate 1`, both lines say `updated, 4 pages written`, and the run exits with 0. The sensor holds `02000000 aaaaaaaa bbbbbbbb 00000001`, with gain and rate exchanged, and an undo of pump-1 is refused. README.md says that a device has one id. Does that hold for the real gateway?
12. **Behind a cache, an undo deletes the original of a half-converted sensor, even with `--verify`.** The gateway goes on answering with the first image that it read, and `Age: 30`. A push with `--verify` writes pages 1 to 3, and fails with `page 1 didn't keep its bytes`. The undo that README.md advises says `nothing to undo, its marker is 01`, exits with 0 and removes pump-1.bin. The sensor is left as `01000000 bbbbbbbb aaaaaaaa 00000001`. README.md warns of a copy only for verifying, and reads have no `Cache-Control: no-cache`. Should they?
13. **An undo that wrote nothing can leave a sound sensor that every command refuses.** After a finished push, an undo's first write gets a 403. The engineer stays with v2, and sets `mode` to 2. A push to v2, or on to a v3, now says `an undo is unfinished; run it again first`, and that undo says `its image isn't as that push left it`. README.md says that pump-1.bin mustn't be deleted, and gives no other way out. Should there be a way to abandon an undo?
14. **A slow gateway can fail the whole fleet at the default `--parallel`.** This one handles a call at a time, and takes 3 s for a read and 0.1 s for a write. The calls time out in its queue, and their retries lengthen it. After 173 s all 24 devices have failed, and three are half converted. With `--parallel 1`, all are updated in 83 s. Likewise `--rate 20` on a gateway that takes 2, and answers 429 to the rest, fails 10 devices of 40 and leaves four half converted, until it's run again at `--rate 2`. An image that takes 12 s to arrive can't be read at all. Should the lines suggest lower options, and the 10 seconds be an option?
15. **A proxy's 504, or a 429 whose body stalls, lets more writes through than the gateway wants.** A proxy answers 504 after a second, while the gateway behind it holds those writes for up to 5 s. At `--rate 5`, the gateway then carries out 15 in one second. README.md assumes that a write is counted before it's answered, but rule 4 of NOTES.md has no exception. And after a 429 with `Retry-After: 20` whose body never ends, the wait only begins when that call times out, so the other devices made 42 calls in the meantime. Should a 504 count as no answer, and a wait begin with its headers?
