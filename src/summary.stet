// The lines that tell the engineer how each device's push or undo went.
import ./job { Action, Result }
import ./problem { Problem }
import ./sending { Sent }

pub fn device_line(device: Str, result: Result) -> Text {
  match result {
    :pushed(:updated(sent)) => "{device}: updated, {describe_writes(sent)}"
    :pushed(:up_to_date) => "{device}: already up to date"
    :undone(:restored(sent)) => "{device}: restored, {describe_writes(sent)}"
    :undone(:nothing_to_undo(marker)) => "{device}: nothing to undo, its marker is {marker}"
    :failed(problem) => "{device}: FAILED: {describe(device, problem)}"
  }
}

fn describe_writes(sent: Sent) -> Text {
  written = "{sent.page_count.with_noun("page", "pages")} written"
  if sent.is_verified { "{written}, verified" } else { written }
}

fn describe(device: Str, problem: Problem) -> Text {
  match problem {
    :unreadable(reason) => "can't read its image ({reason})"
    :wrong_size(actual, expected) => describe_size(actual, expected)
    :unknown_marker(marker) => "its marker is {marker}, which is neither layout's"
    :unacknowledged(write) | :first_write_refused(write) =>
      "page {write.page} wasn't acknowledged ({write.reason}), after "
        + "{write.acknowledged_count} of {write.changed_count} were; run again to finish"
    :not_kept(page) => "page {page} didn't keep its bytes"
    :disturbed(page) => "page {page} changed, though it wasn't written"
    :unverifiable(reason) => "can't verify it ({reason})"
    :unverifiable_size(actual, expected) => "can't verify it ({describe_size(actual, expected)})"
    :storage(error) => "can't keep its original image ({error})"
    :differs_from_original => "its image doesn't match the one saved by an unfinished push"
    :other_push_unfinished => "a push to another layout is unfinished; finish that one first"
    :original_in_doubt =>
      "its saved original may be another device's, or a page has gone wrong; keep {device}.bin"
    :undo_unfinished => "an undo is unfinished; run it again first"
    :no_backup => "there's no backup from that push"
    :changed_since_push => "its image isn't as that push left it"
  }
}

fn describe_size(actual: Int, expected: Int) -> Text {
  "its image has {actual} bytes, not {expected}"
}

// The results can't give the action, since they may all be failures.
pub fn total_line(action: Action, results: [Result]) -> Text {
  failed = results.count(result => result is :failed(_))
  match action {
    :push => {
      updated = results.count(result => result is :pushed(:updated(_)))
      up_to_date = results.count(result => result is :pushed(:up_to_date))
      "{updated} updated, {up_to_date} already up to date, {failed} failed"
    }
    :undo(_) => {
      restored = results.count(result => result is :undone(:restored(_)))
      untouched = results.count(result => result is :undone(:nothing_to_undo(_)))
      "{restored} restored, {untouched} with nothing to undo, {failed} failed"
    }
  }
}
