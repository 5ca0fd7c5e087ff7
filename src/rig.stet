// A rig is the folder that holds one rehearsal:
//
//     controller/journal   what the controller knows
//     simulator/truth      where the arm really is
//     simulator/zones      the added zones that a journal has to have, once there have been any
//     simulator/notice-ID  which moves the running simulator has received
//     simulator/socket     where the controller reaches the simulator
import file_trees
import io
import json { Json }
import system
import ./arm { Arm }
import ./journal { Journal }
import ./mechanism { Mechanism }
import ./motion { Steps }
import ./sealed { seal }
import ./tally { Tally, new_id }

// Each side has a folder of its name.
pub table Side | file: Str {
  controller   | "journal"
  simulator    | "truth"
}

// The folder appears whole or not at all, and never replaces one that's there.
pub fn create(rig: Path, arm: Arm) {
  id = new_id()
  options = system.TreeOptions { max_total_bytes: system.no_limit, mode: 0o666 }
  file_trees.save_tree_with(rig, options, (edit tree) => {
    tree.add_file("controller/journal", add => add(seal(Journal.new(arm, id))))
    tree.add_file("simulator/truth", add => add(seal(Mechanism.new(arm, id))))
  })
}

pub fn socket(rig: Path) -> Path { "{rig}/simulator/socket" }

// A reader takes no lock, so it can watch a move.
fn peek<T: Json + Owned>(rig: Path, side: Side) -> T {
  sealed.load<T>(io.Folder.open_to_read("{rig}/{side.name}"), side.file)
}

pub fn read_journal(rig: Path) -> Journal { peek<Journal>(rig, :controller) }

pub fn read_truth(rig: Path) -> Mechanism { peek<Mechanism>(rig, :simulator) }

// Takes from the simulator's file only what a greeting has, which gives no position away.
pub fn read_filed_greeting(rig: Path) -> (Tally, Steps) {
  Mechanism { tally, last_taken, .. } = peek<Mechanism>(rig, :simulator)
  (tally, last_taken)
}
