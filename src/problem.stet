// Why one device's push or undo failed. summary.stet has the words for each case.
import io
import ./layout { Hex }

pub type Problem =
  // Reading the device
  | unreadable(reason: Text)
  | wrong_size(actual: Int, expected: Int)
  | unknown_marker(Hex)
  // Loading and saving its files
  | storage(io.Error)
  | differs_from_original  // The device isn't partway between its saved original and the target.
  | other_push_unfinished
  // Only in a push
  | original_in_doubt  // The device's marker isn't its saved original's, nor is it the conversion.
  | undo_unfinished    // The same, where an undo had begun to put that original back.
  // Only in an undo
  | no_backup
  | changed_since_push  // An undo would overwrite a change that the push didn't make.
  // Sending its pages
  | unacknowledged(FailedWrite)
  | first_write_refused(FailedWrite)  // The gateway carried out none of this device's writes.
  // Verifying them
  | not_kept(page: Int)               // The page was acknowledged, but reads back with other bytes.
  | disturbed(page: Int)              // The page needed no write, but doesn't read back as it was.
  | unverifiable(reason: Text)
  | unverifiable_size(actual: Int, expected: Int)

// How far the sending got before `page` went unacknowledged. The counts are of different pages, and
// are only for the device's line.
pub data FailedWrite { page: Int, reason: Text, acknowledged_count: Int, changed_count: Int }
