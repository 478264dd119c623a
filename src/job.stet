// What a run does to each of its devices.
import ./migration { Migration }
import ./originals { Originals }
import ./problem { Problem }
import ./push
import ./undo

pub data Job { action: Action, verify: Bool }

pub type Action = push | undo(force: Bool)

pub type Result = pushed(push.Outcome) | undone(undo.Outcome) | failed(Problem)

pub fn Job.carry_out(self, device: Str, migration: Migration, originals: Originals) -> Result {
  {
    match @action {
      :push => Result.pushed(push.push(device, migration, originals, @verify))
      :undo(force) => Result.undone(undo.undo(device, migration, originals, @verify, force))
    }
  } catch e {
    :failed(e)
  }
}
