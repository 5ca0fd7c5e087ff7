// Carries out moves and changes of zones, and keeps the saved journal ahead of the arm.
//
// It handles no signals and cleans nothing up. However it ends, the saved journal is already right.
import net
import tasks
import ./home
import ./journal { Journal }
import ./link { Link, OutOfTurn, Stranger }
import ./motion { Move }
import ./register { Register }
import ./rig
import ./store { Store }
import ./tally { new_id }
import ./track { Contradiction }
import ./vetting

pub data NoSimulator { reason: Text }
pub data Collided {}

// A simulator that's moving a joint reports many times a second.
const max_silence = 10s

pub unique type Controller {
  pub readonly journal: Journal,
  store: Store,
  link: Link,
  save_every: Duration,
}

fn connect(folder: Path) -> Link {
  connection = net.connect_at(rig.socket(folder)) catch e {
    fail NoSimulator { reason: e.operator_message() }
  }

  // Another rig's simulator would be refused at its greeting, but may be too busy to give one.
  running = home.of_running_simulator(folder)
    else fail NoSimulator { reason: "none is running for this rig" }
  Link.new(connection, running)
}

pub fn Controller.open(folder: Path, save_every: Duration) -> Controller {
  store = Store.lock(folder, :controller)
  saved = store.load<Journal>()

  // A kill in the middle of a save can leave a journal that a power cut would still take back.
  store.save(saved)

  // There's no time limit, since the arm may be finishing a long move of an earlier controller's.
  var link = connect(folder)
  greeting = link.receive_report() catch Stranger(_) {
    fail NoSimulator { reason: "the socket leads to another rig's" }
  }

  :ready(tally, last_taken) = greeting else fail OutOfTurn {}
  journal = vetting.for_moving(store, saved, tally, last_taken)
  Controller { journal, store, link, save_every }
}

pub fn Controller.aim(edit self, goal: [Int]) {
  claim if succeeds {
    last Store.save<Journal>(_, saved) returned _ and saved.goal == copy goal
  }

  @journal.aim(goal)
  @store.save(@journal)
}

pub fn Controller.arrive(edit self) {
  if not @journal.arrive() {
    panic("the route didn't end at the goal, which is still waiting")
  }

  @store.save(@journal)
}

// If this fails after the move was saved, the journal keeps it as unfinished, as after a kill.
pub fn Controller.perform(edit self, wanted: Move) {
  move = Move { ..wanted, id: new_id() }
  @journal.begin(move)
  @store.save(@journal)
  @link.send_move(move)

  var saved_at = Clock.monotonic()
  loop {
    match tasks.limit_waits(max_silence, () => @link.receive_report()) {
      :progress(taken) => {
        // Even a report that isn't saved has to agree with those before and after it.
        @journal.confirm(move.joint, taken)
        if Clock.monotonic() - saved_at >= @save_every {
          @store.save(@journal)
          saved_at = Clock.monotonic()
        }
      }
      :stopped(taken, is_on_switch) => {
        may_stop_short = move.motion.stops_at_switch and is_on_switch
        if taken < move.motion.steps and not may_stop_short { fail Contradiction {} }
        @journal.finish(move.joint, taken, is_on_switch)
        @store.save(@journal)
        return
      }
      :collided => fail Collided {}
      :ready(_, _) => fail OutOfTurn {}
    }
  }
}

// Changes the added zones, which moves nothing, with or without a simulator.
pub fn amend<E>(folder: Path, change: fn(edit Journal) fails E) {
  claim Link.send_move never called
  claim Store.save<Journal>.calls.size <= 1
  claim before Store.save<Journal>(_, _) {
    last Journal.check_moves(_, _, _) returned _ and last Register.check_zones(_, _) returned _
  }

  claim if succeeds {
    last Store.save<Journal>(_, saved) returned _
      and last Register.save(registered, _) returned _
      and registered.zones == saved.added()
  }

  store = Store.lock(folder, :controller)
  (before, listed) = vetting.for_amending(store)
  var journal = copy before
  change(edit journal)
  listed.during(before, journal).save(store)
  store.save(journal)
  Register.of(journal).save(store)
}
