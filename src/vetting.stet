// Decides whether a saved journal can be believed.
//
// Every command asks the same two things, in this order: whether the journal knows the moves that
// the arm has received, and whether it has the register's zones. These are all the differences:
//
//                  learns the arm's moves from  settles a move in doubt  holds the Store
//     for_moving   the simulator's greeting     yes                      yes
//     for_amending its file and its notice      no                       yes
//     for_watching its file and its notice      no                       no
//
// Only a greeting can settle a doubt, since a simulator may have received a move and not yet saved
// it. A holder of the Store builds on what it reads, so it first makes that safe from a power cut.
// Anyone else may be overtaken by a controller, and so may have to read again.
import ./journal { Journal }
import ./motion { Steps }
import ./notice { Notice }
import ./register { Register }
import ./rig
import ./store { Store }
import ./tally { Tally }

fn with_zones_checked(take journal: Journal, listed: Register) -> Journal {
  counted = listed.without_withheld(journal)
  listed.check_zones(counted)
  counted
}

// The journal has to have been saved under this Store already.
pub fn for_moving(store: Store, take journal: Journal, tally: Tally, last_taken: Steps) -> Journal {
  journal.check_moves(tally, last_taken)
  journal.settle_doubt(tally)
  register.sync(store)
  with_zones_checked(journal, Register.load(store.rig))
}

// What the simulator's folder says, for a command that needs no simulator.
data Evidence { tally: Tally, last_taken: Steps, notice: Notice?, register: Register }

// This has to be read after the journal, since the arm is always saved ahead of the progress there.
fn Evidence.gather(folder: Path) -> Evidence {
  (tally, last_taken) = rig.read_filed_greeting(folder)
  Evidence { tally, last_taken, notice: Notice.find(folder), register: Register.load(folder) }
}

fn Evidence.vet(self, take journal: Journal) -> Journal {
  if @notice is some(running) { journal.check_moves(running.tally, running.last_taken) }
  journal.check_moves(@tally, @last_taken)
  with_zones_checked(journal, @register)
}

// Also returns the register that the journal was checked against.
pub fn for_amending(store: Store) -> (Journal, Register) {
  journal = store.load<Journal>()
  store.sync()
  evidence = Evidence.gather(store.rig)
  register.sync(store)
  (evidence.vet(journal), evidence.register)
}

pub fn for_watching(folder: Path) -> Journal {
  loop {
    saved = rig.read_journal(folder)
    evidence = Evidence.gather(folder)
    return evidence.vet(saved) catch refusal {
      // A controller may have begun another move, or changed a zone, between the reads.
      if rig.read_journal(folder) != saved or Register.load(folder) != evidence.register {
        continue
      }

      fail refusal
    }
  }
}
