# Reviews

## 2027-01-07, after `--verify`
**No bug found.** Some gaps can cost a setting, and are listed below for the owner.

Tried with the built program, against a fake gateway over HTTP:
- 36 random pairs of layouts, each with 40 devices and 14 mixed pushes and undos, with dropped pages (under `--verify`), refusals, lost acknowledgments and kills. No setting was lost, no marker went early, and the last undo restored every byte.
- A silent device at `--rate 1`, a busy device, odd Retry-After values, answers that break off, connections that close unannounced, redirects, and a gateway address with a path or a query.
- Layouts with a repeated name, huge numbers or a missing end, and layouts from a pipe. Odd and long ids. A saved original that's cut short or is a link, a state folder that's a link or is replaced in use, two runs at once, and a full standard output.
- 10,000 devices at `--parallel 500` kept to the limit. 5,000 settings take about a second, and 65,000 take 27 s. With `--parallel 600` and only 256 open files allowed, some devices fail with `can't keep its original image`.

### For the owner to decide
I saw each of these, worst first. Each follows from the ticket, or from a gap that README.md or NOTES.md names. The layouts are the ticket's, and pump-1 begins as `01000000 aaaaaaaa bbbbbbbb cccccccc`, so its gain is `aaaaaaaa`.

1. **An undo without `--verify` can delete the only copy of a setting, even on a sensor that has just failed verifying.** pump-1 keeps its first write, and acknowledges the rest without keeping them. A push with `--verify` fails with `page 2 didn't keep its bytes`. An undo without it then says `restored, 1 page written`, exits with 0 and removes pump-1.bin. The sensor holds `01000000 bbbbbbbb bbbbbbbb cccccccc`, and its gain is nowhere. That breaks rules 5 and 10 of NOTES.md, but the ticket wants runs without `--verify` left as they were. With `--verify`, that undo fails and keeps the file. Should an undo keep a copy?
2. **Resuming with another `--state` folder converts a device twice, and calls it verified.** A push stops after page 1, because page 2 gets a 403. Run again with the folder's name mistyped, it makes that folder and says `updated, 2 pages written, verified`. The sensor's gain is now `bbbbbbbb`. The first folder still has the original, but both a push and an undo from there refuse the device. The same happens with one folder for two sites, if the other site's pump-1 has the same image and is pushed in between, and then the original is lost too. Should a new folder have to be asked for, or a folder record its gateway?
3. **"Verified" is printed even if the image that was read back has lost a setting in a page that wasn't written.** Give v1 `mode` at 12 too, so that page 3 is never sent, and push. During an undo with `--verify`, writing page 2 also turns page 3 to `ffffffff`, as erasing a flash sector might. The undo says `restored, 3 pages written, verified`, and removes the only copy of `mode`. The ticket compares only the written pages, but rule 10 of NOTES.md says every byte. Should the others get a warning, or keep the file?
4. **After a failure to verify, the next run can advise deleting the only good copy.** Page 2 reads back right, and returns to its old bytes when the marker is written. The push fails, as NOTES.md's open question says. Run again, it says `its saved original may be another device's; run that push again, or delete pump-1.bin from the state folder`. Running it again can't help, an undo is refused, and the gain is only in that file. One stuck bit in a setting that shares the marker's page ends the same way.
5. **Nothing can mend a sensor that `--verify` finds to have garbled a page.** Page 2 is stored as `aaaaaaab`, three times. Even once the sensor is sound, a push says `its image doesn't match the one saved by an unfinished push`, and an undo says `its image isn't as that push left it`. One garbled write is enough, if the read after it is refused. The sensor stays half converted.
6. **`--verify` doesn't find the sensor that the ticket describes, if it was already pushed.** A push without `--verify` has page 2 dropped. A later push with it says `already up to date` and exits with 0, with the gain wrong. An undo is refused, though pump-1.bak has the gain.
7. **Restarting while the gateway is stalled can double its limit.** At `--rate 5`, the gateway holds five writes, and the run is stopped and started again. When the gateway wakes, it carries out those five, answers the new run's reads, and gets five more: ten in one second. README.md names this limit, but the spec and rule 4 of NOTES.md have no exception.
