// Decides whether a saved journal can be believed.
import ./journal { Journal }
import ./notice { Notice }
import ./register { Register }
import ./rig

// Refuses a journal just as a controller would, but needs no simulator. It takes only what a
// greeting has from the simulator's file. That's read second, since the arm is always saved ahead
// of the progress in the journal.
pub fn read_checked_journal(folder: Path) -> Journal {
  loop {
    saved = rig.read_journal(folder)
    (arm_tally, last_taken) = rig.read_filed_greeting(folder)
    (notice, register) = (Notice.find(folder), Register.load(folder))
    var journal = copy saved
    {
      if notice is some(running) {
        var checked = copy saved
        checked.resume(running.tally, running.last_taken)
      }

      journal.resume(arm_tally, last_taken)
      register.check(edit journal)
    } catch refusal {
      // A controller may have begun another move, or changed a zone, between the reads.
      if rig.read_journal(folder) != saved or Register.load(folder) != register { continue }
      fail refusal
    }

    return journal
  }
}
