// The rig's own record of its added zones, by which a journal that lacks one is noticed.
//
// A change of zones has to reach two files, and a kill may come between them. So it saves
// `Register.during`, then the journal, and then `Register.of`. The zone counts only while the
// register lists it, so one save of the register makes the whole change: the last of a `forbid`, or
// the first of an `allow`.
import io
import json { Json }
import ./arm { Zone }
import ./journal { Journal, changes_only_added_zones }
import ./sealed { seal }
import ./store { Store }

pub data Register {
  zones: List<Zone> = [],     // A journal has to have these.
  withheld: List<Text> = [],  // Zones of these names don't count, though a journal may have them.
}

pub Register is Json { is_saved = true }

pub data LostZone { name: Text }

pub fn Register.of(journal: Journal) -> Register { Register { zones: journal.added() } }

// What stands while one journal is being saved over another. Either then opens with just the zones
// that they both have.
pub fn Register.during(self, before: Journal, after: Journal) -> Register {
  claim every zone in before.added() {
    if after.added().has(zone) { result.zones.has(zone) }
  }

  var zones = List<Zone>(), withheld = copy @withheld
  for zone in before.added() {
    if after.added().has(zone) { zones.push(zone) } else { withheld.push_unique(zone.name) }
  }

  for zone in after.added() {
    if not zones.has(zone) { withheld.push_unique(zone.name) }
  }

  Register { zones, withheld }
}

// The journal as it counts, which is without the zones that a killed change has left in it.
pub fn Register.without_withheld(self, take journal: Journal) -> Journal {
  claim changes_only_added_zones(old journal, result)

  for name in @withheld { _ = journal.allow(name) }

  journal
}

// Refuses a journal unless it has all the zones that are listed.
pub fn Register.check_zones(self, journal: Journal) {
  claim succeeds == every zone in @zones { journal.added().has(zone) }

  for zone in @zones {
    if not journal.added().has(zone) { fail LostZone { name: zone.name } }
  }
}

// The register is on the simulator's side, so that it isn't put back along with the journal's
// folder. It's the controller's Store that gives the right to change it.
const file_name = "zones"

pub fn Register.load(rig: Path) -> Register {
  folder = io.Folder.open_to_read("{rig}/simulator")
  sealed.load<Register>(folder, file_name) catch io.Error { reason: :missing, .. } { Register {} }
}

// A controller builds on what it reads, so a power cut mustn't take back a save that was killed.
pub fn sync(store: Store) { io.sync("{store.rig}/simulator") }

pub fn Register.save(self, store: Store) {
  require store.side is :controller

  io.Folder.open_to_edit("{store.rig}/simulator").save(file_name, seal(self))
}
