// How a run can end, and which exit code and message each ending has.
import system
import tasks
import ./guarded_file { Tampered }
import ./mission { Seconds }

pub type Ending =
  | finished
  | paused(Seconds)
  | refused         // The playback couldn't start or resume.
  | cut_short       // The disk or the output failed, or a signal came.
  | files_in_doubt  // packets.bin or the journal was tampered with, or couldn't be checked.

pub table exit_code(ending: Ending) -> u8 {
  :finished or :paused(_)       => 0
  :cut_short or :files_in_doubt => 1
  :refused                      => 2
}

// A run that got a signal ends by that signal and not its exit code, unless a file is in doubt.
pub fn Ending.yields_to_signal(self) -> Bool { self is not :files_in_doubt }

// Prints the message as an error, and returns the ending.
pub fn report(ending: Ending, message: Str) -> Ending {
  Log.line("flyby: {system.unquoted_line(message)}")
  ending
}

pub type Stage = starting | playing

// Returns the stage's own ending, or else the one that its failure leads to. It's inline so that
// the proofs of `work` can use what its caller knows.
pub inline fn attempt<E: Shown>(stage: Stage, work: fn() -> Ending fails Tampered | E) -> Ending {
  work() catch e {
    match (stage, e is Tampered(_)) {
      (:starting, true) => report(:files_in_doubt, "{e}")
      (:starting, false) => report(:refused, "{e}")
      (:playing, true) => :files_in_doubt  // The checks before the catalog say which files.
      // A signal also makes file calls fail, which isn't the disk's fault.
      (:playing, false) if tasks.is_canceled() => report(:cut_short, "the playback was interrupted")
      (:playing, false) => report(:cut_short, "the playback stopped: {e}")
    }
  }
}
