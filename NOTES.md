# Notes

## Open questions
None.

## Rules that must always hold
The owner has accepted the limits that README.md lists.

1. A device's marker page is written only after every other changed page of that device has been acknowledged, and with `--verify`, read back right. No other page follows it in that run.
2. Every setting keeps its value, at its offset in the new layout.
3. The pages that a push or an undo sends are exactly the ones that differ.
4. The gateway never gets more page writes in any one second than its limit, even if it stalls and then carries out its backlog.
5. However pushes and undos are interrupted and mixed, no setting of the old layout is lost. Running an interrupted one again finishes it, though a forced undo may need forcing again.
6. A device is reported as updated only if its marker page was acknowledged.
7. A saved original becomes the backup only after a push from it had its marker page acknowledged, or its device was read as exactly its conversion. It's set aside only after an undo had every page acknowledged, or read the device as exactly that original. It's deleted, or goes back to being the backup, only if the run that saved it never began (rule 17). No other image replaces it, and it stays if the device fails `--verify`.
8. A push writes only to a device that has the old marker, and calls only one that has the new marker up to date.
9. Unless it's forced, an undo writes only to a device that's exactly the conversion of its saved original or backup, so that a later change is never lost. If the device has the old marker, or its undo is unfinished, it's enough that each page is as in the original or the conversion.
10. A device that's reported as restored holds, byte for byte, the image that it had before the push.
11. A half-restored device is never called up to date, or converted as if it were whole.
12. A backup never changes what a push prints or sends.
13. A device is called verified only if its whole image was read back right after the run's last write to it. It gets no more writes once a page that needs none has been read back changed.
14. A page gets at most three acknowledged writes in a run. Without `--verify` it gets one, and no acknowledged page is read back.
15. A run never makes its `--state` folder, and makes no call without it.
16. The image that an undo worked from stays in the folder until a later push or undo of that device replaces it.
17. A push or an undo never began if its device had no saved original, every try at its first write got a 4xx other than 408, and the image was then read unchanged. It leaves no saved original, and the backup stays.
18. `--force` lifts only rule 9. A forced undo keeps to the rate limit and writes the marker last, and its half-restored device is never taken for whole.

## Other rules
- A push that stops halfway leaves the device with the old marker and pages of both layouts. The next run finishes from the saved original, and what the sensor does in the meantime is up to its firmware.
- A page that a later run reads back counts as acknowledged, and isn't sent again.
- A sensor is taken not to change its own settings during a push or an undo. A change between the read and a page's write would be overwritten.
- Bytes that the new layout doesn't use are left as they were, even where a setting has moved away.
- The last page is shorter if the page size doesn't divide the image size.
- A device whose image has the wrong size, or neither layout's marker, fails and isn't written to.
- A device's push or undo stops at the first page that can't be acknowledged. The other devices carry on.
- With `--verify`, wrong pages are sent again in increasing order, and then the image is read again. The device fails once none of its wrong pages may be sent again.
- An image that's read back may have any marker. A garbled one is just a wrong page, and a marker page that's still to be sent isn't compared.
- If a page isn't acknowledged when it's sent again, its earlier acknowledgment still counts, so the line may say `after 4 of 4 were`.
- An unfinished push is only resumed if each of the device's pages is as in the saved original or as in its conversion. Otherwise the device fails, and its file is kept for the engineer, who can force an undo. Moving the file away starts again from what the device holds, which is only safe if none of its pages was written.
- A device that's partway out of a layout isn't called up to date by a push to that layout. It fails.
- So does a device whose original was saved by layouts that have the marker elsewhere, even if that push did finish. Running that push again clears it.
- An undo is unfinished from just before its first write, unless it turns out never to have begun. Until it ends, its image is a saved original, with all the rules for those, and is no longer the backup.
- A push that goes on from an unfinished undo ends that undo before it writes. If it then stops, it's the push that's unfinished.
- An undo that finds a saved original of the wrong size, or a file that it can't read, fails with a push's line and changes nothing. It only reads the backup of a device that has the new marker and no saved original.
- A call is tried up to 5 times after a connection failure, 10 seconds with no answer, a 408 or a 5xx. Any other status, such as a 202 or a redirect, fails at once.
- An image or an acknowledgment that breaks off counts as a connection failure. A refusal or a request to wait stands, whatever happens to its body. If the gateway gives no length, a short image is read up to 5 times before it's called short.
- A requested wait holds back all devices, lasts from a second to a day, and is reported on standard error. It doesn't use up a try, but a call is given up once it has been asked to wait 20 times.
- A write counts toward the limit until a second after its answer, so a slow gateway gets somewhat less than `--rate`. Reads don't count.
- A try whose connection couldn't be made isn't a 4xx, so its push or undo counts as begun. The read after a refused first write has a read's usual tries, and if it fails, the saved original stays.
- Apart from that read and `--verify`, an extra read is made only when unanswered writes take up the whole limit. Each device that's waiting to write then reads its own image. If that read gets no answer, it uses up one of the page's tries, so a silent device spends only its own. If it asks for a wait, that's kept to.
- Each run waits a second before its first call, in case another has only just ended.
- A device's id starts with an ASCII letter or digit, and has only those and `._:-`. No two ids may be the same but for case. Nor may an id differ only in case from one that has a saved original, since the gateway or the disk may ignore case. The run then doesn't start.
- A device whose saved original can't be made its backup, or set aside after an undo, still counts as done, with a message on standard error. A run that never began gives that message too, if it can't clear its file. Running that command again to its end clears the file, and other pushes may fail the device until then.
- An id has to leave room for `.undone` in a file's name, so on most disks an undo can't set aside the original of one that's over 248 characters.
- If the summary can't be written, the pushes or undos still go on to the end.
