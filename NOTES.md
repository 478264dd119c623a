# Notes

## Open questions
- **What is the gateway's API, and how is a layout written down?** SPEC.md gives neither, so README.md defines both.
- **What happens to a push that stops halfway?** The device then has the old marker and pages of both layouts, and converting that again would scramble its settings. So the original image is saved before the first write, and the next run finishes from it. What the sensor does in the meantime is up to its firmware.
- **Does a page count as acknowledged if a later run reads it back?** Here it does: it no longer differs, so it isn't sent again.
- **May a new layout drop or resize a setting, or move the marker?** Here it may not. Every value has to be kept, and a marker that moved would be overwritten before the last page.

## Rules that must always hold
1. A device's marker page is written only after every other changed page of that device has been acknowledged.
2. Every setting keeps its value, at its offset in the new layout.
3. The pages that are sent are exactly the ones that differ.
4. The gateway never gets more page writes in any one second than its limit.
5. A push that's interrupted loses no setting, and running it again finishes it.
6. A device is reported as updated only if its marker page was acknowledged.
