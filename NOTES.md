# Notes

## Open questions
None.

## Rules that must always hold
README.md explains the terms, and lists the limits of these rules, which the owner has accepted.

1. A device's marker page is written only after every other changed page of that device has been acknowledged, and with `--verify`, read back right. No other page follows it in that run.
2. Every setting keeps its value, at its offset in the new layout, however pushes and undos are interrupted and mixed. Running an interrupted one again finishes it, though a forced undo may need forcing again.
3. A push or an undo sends exactly the pages that differ. Without `--verify`, each gets one acknowledged write and isn't read back. With it, each gets three at most, and the device gets no more once a page that needs none has been read back changed.
4. The gateway never gets more page writes in any one second than its limit, even if it stalls and then carries out its backlog.
5. A device's line is true. An updated device had its marker page acknowledged, and one that's up to date has the new marker. A restored one holds, byte for byte, the image that it had before the push. A verified one had its whole image read back right after the run's last write to it.
6. A push writes only to a device that has the old marker, and a backup never changes what it prints or sends.
7. An undo writes only to a device that's exactly the conversion of its saved original or backup, so that a later change is never lost. If the device has the old marker, or its undo is unfinished, it's enough that each page is as in the original or the conversion. `--force` lifts that test and nothing else. Forced or not, a half-restored device is never called up to date, or converted as if it were whole.
8. No other image replaces a saved original, and it stays if the device fails `--verify`. It goes in only three ways:
   - It becomes the backup once a push from it has had its marker page acknowledged, or its device has been read as exactly its conversion.
   - It's set aside once an undo has had every page acknowledged, or has read the device as exactly that original. The image that an undo worked from stays in the folder until a later push or undo of that device replaces it.
   - It's deleted, or goes back to being the backup, exactly when the run that saved it never began: the device had no saved original, every try at its first write got a 4xx other than 408, and the image was then read unchanged. So such a run leaves the backup as it was.
9. A run never makes its `--state` folder, and makes no call without it.

## Other rules
**Pushing and undoing**
- A device stops at the first page that can't be acknowledged, and the other devices carry on. They also carry on if the summary can't be written.
- A page that a later run reads back counts as acknowledged, and isn't sent again.
- A push fails a device that's partway out of the layout that it's pushing to. A push or an undo also fails one whose original was saved by layouts that have the marker elsewhere, even if that push did finish. Running that push again clears it.
- An undo is unfinished from just before its first write, and its image is no longer the backup from then on. A push that goes on from there ends the undo before it writes, so if it then stops, it's the push that's unfinished.
- An undo reads the backup only if the device has the new marker and no saved original. If it can't read a file, or finds a saved original of the wrong size, it fails with a push's line and changes nothing.

**Verifying**
- Wrong pages are sent again in increasing order, and then the image is read again. The device fails once none of its wrong pages may be sent again.
- An image that's read back may have any marker. A garbled one is just a wrong page, and a marker page that's still to be sent isn't compared.
- If a page isn't acknowledged when it's sent again, its earlier acknowledgment still counts, so the line may say `after 4 of 4 were`.

**Calling the gateway**
- A call is tried up to 5 times after a connection failure, 10 seconds with no answer, a 408 or a 5xx. Any other status, such as a 202 or a redirect, fails at once.
- An image or an acknowledgment that breaks off counts as a connection failure. A refusal or a request to wait stands, whatever happens to its body. If the gateway gives no length, a short image is read up to 5 times before it's called short.
- A requested wait holds back all devices, lasts from a second to a day, and is reported on standard error. It doesn't use up a try, but a call is given up once it has been asked to wait 20 times.
- A write counts toward the limit until a second after its answer, so a slow gateway gets somewhat less than `--rate`. Reads don't count, but even they wait for the run's first second to pass.
- A try whose connection couldn't be made isn't a 4xx, so its push or undo counts as begun. The read after a refused first write has a read's usual tries, and if it fails, the saved original stays.
- The rate limit only makes an extra read when unanswered writes take up the whole limit. Each device that's waiting to write then reads its own image. If that read gets no answer, it uses up one of the page's tries, so a silent device spends only its own. If it asks for a wait, that's kept to.

**Ids and files**
- An id starts with an ASCII letter or digit, and has only those and `._:-`. A run doesn't start if two ids are the same but for case, or if one differs only in case from an id that has a saved original.
- A device whose saved original can't be made its backup, or set aside after an undo, still counts as done, with a message on standard error. A run that never began gives that message too, if it can't clear its file. Running that command again to its end clears the file, and other pushes may fail the device until then.
- An id has to leave room for `.undone` in a file's name, so on most disks an undo can't set aside the original of one that's over 248 characters.
