// The command line, and the exit code and message for each way that a command can fail.
import cli
import error
import io
import ./description
import ./report
import ./rig
import ./simulator

// A motion journal for a simulated rover arm.
type Command =
  | init(rig: cli.File, description: cli.File)  // make a rig, with each joint on its switch
  | simulate(rig: cli.File, SimulateOptions)    // play the arm, until killed
  | status(rig: cli.File)                       // print where each joint might be
  | truth(rig: cli.File)                        // print where each joint really is

data SimulateOptions {
  on_loss: simulator.OnLoss = :stop,  // what a moving joint does when its controller dies
}

Command is cli.Cli
SimulateOptions is cli.Cli { on_loss as "--on-loss" }

const failed: u8 = 1
const bad_input: u8 = 2

fn run(command: Command) {
  match command {
    :init(folder, file) => rig.create(folder.path(), description.parse(io.read(file.path())))
    :simulate(folder, options) => simulator.run(folder.path(), options.on_loss)
    :status(folder) => io.write_stdout(report.status(rig.read_journal(folder.path())))
    :truth(folder) => io.write_stdout(report.truth(rig.read_truth(folder.path())))
  }
}

fn main() -> u8 {
  command = cli.read<Command>("arm") catch e { return cli.report(e) }
  run(command) catch failure {
    (exit_code, message) = match failure {
      description.Invalid(e) => (bad_input, "invalid description: {e.reason}")
      rig.Damaged(e) => (failed, "{e.file} is damaged")
      rig.InUse(e) => (failed, "another {e.side.name} is using this rig")
      io.Error(e) => (failed, "{e.unquoted()}")
      error.Error(e) => (failed, e.operator_message())
    }

    io.print_error("arm: {message}")
    return exit_code
  }

  0
}
