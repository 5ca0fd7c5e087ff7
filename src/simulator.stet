// The process that plays the arm, in real time. It outlives the controllers that are killed.
import io
import net
import tasks
import ./link { Link, Lost, Report }
import ./mechanism { Mechanism }
import ./motion { Move, Steps }
import ./notice
import ./report
import ./rig
import ./store { Store }

// What a motor does when its controller dies in the middle of a move.
pub type OnLoss = stop | finish

const ticks_per_second = 50

unique type Simulator { store: Store, mechanism: Mechanism, on_loss: OnLoss, notice: io.File }

// Steps the motor until it has taken `due` steps of the move, or stops.
fn advance(edit mechanism: Mechanism, move: Move, edit taken: Steps, due: Int) -> Report {
  require move.joint < mechanism.motors.size

  // The report counts every step that the motor has taken, and gives its switch as it is.
  claim taken - old taken
    == mechanism.motors[move.joint].travel - (old mechanism).motors[move.joint].travel
  claim match result {
    :progress(reported) => reported == taken
    :stopped(reported, is_on_switch) =>
      reported == taken and is_on_switch == mechanism.motors[move.joint].is_on_switch()
    :collided => mechanism.collisions > (old mechanism).collisions
    :ready(_, _) => false
  }

  while not mechanism.motors[move.joint].has_finished(move.motion, taken) {
    if taken >= due { return :progress(taken) }
    if mechanism.step(move) is some(obstacle) {
      Log.line("collision: {report.obstacle_name(mechanism.arm, obstacle)}")
      return :collided
    }

    taken += 1
  }

  :stopped(taken, mechanism.motors[move.joint].is_on_switch())
}

fn Simulator.drive(edit self, link: Link, move: Move) {
  speed = @mechanism.arm.joints[move.joint].speed
  started = Clock.monotonic()
  var ticks = 0, taken: Steps = 0
  loop {
    ticks += 1
    _ = tasks.sleep(started + 1s * ticks / ticks_per_second - Clock.monotonic())
    latest = advance(edit @mechanism, move, edit taken, due: speed * ticks / ticks_per_second)

    // The saved file is the arm. If a step were reported first, a kill of the simulator could take
    // back a step that the journal had already counted on.
    @store.save(@mechanism)
    link.send_report(latest) catch Lost(lost) {
      if @on_loss is :stop { fail lost }
    }

    if latest is not :progress(_) { return }
  }
}

fn Simulator.obey(edit self, take connection: net.Conn) {
  var link = Link.new(connection, @store.home())
  link.send_report(:ready(@mechanism.tally, @mechanism.last_taken))
  loop {
    move = link.receive_move()
    if move.joint >= @mechanism.motors.size { fail Lost {} }
    @mechanism.receive(move)
    @notice = notice.post(@store, @mechanism.tally, last_taken: move.motion.steps)
    @drive(link, move)
  }
}

// Runs until it's killed, or until it can't save.
pub fn run(folder: Path, on_loss: OnLoss) {
  store = Store.lock(folder, :simulator)
  mechanism = store.load<Mechanism>()
  posted = notice.post(store, mechanism.tally, mechanism.last_taken)

  // A kill in the middle of a save can leave a tally that a power cut would still take back.
  store.save(mechanism)

  var simulator = Simulator { store, mechanism, on_loss, notice: posted }

  // No other simulator has this rig, but a socket that was linked here may be another rig's.
  io.remove(rig.socket(folder), durable: false)
  listener = net.listen_at(rig.socket(folder))
  Console.print("the simulator is ready")

  // One controller at a time, so that the next isn't greeted while the last one's move runs on.
  while listener.next_client() is :ok(connection) {
    simulator.obey(connection) catch Lost(_) {}
  }
}
