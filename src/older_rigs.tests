// Opens rigs byte for byte as earlier builds saved them.
import server/scenarios { CommandResult, run_command }
import ./helpers/rig_files { Backup }
import ./helpers/scenes { refusal, with_rig }

with scenarios

// The wrist was at -6, and had taken two steps of a move of +13 when its controller was killed.
const killed_journal = [
  `{"arm":{"joints":[{"name":"wrist","limits":{"low":-10,"high":10},"switch":0,"speed":10}],`,
  `"zones":[]},"tracks":[{"switch":0,"confirmed_range":{"low":-6,"high":-6},`,
  `"confirmed_travel":6,"unfinished":{"motion":{"direction":"up","steps":13,`,
  `"stops_at_switch":false},"confirmed":0}}],"tally":{"rig_id":3086160970108141,"count":1,`,
  `"last":{"joint":0,"motion":{"direction":"down","steps":6,"stops_at_switch":false},`,
  `"id":7621517013153319}},"in_doubt":{"joint":0,"motion":{"direction":"up","steps":13,`,
  `"stops_at_switch":false},"id":1012832822805234},"counted_on":6}`,
  "\n0bc1f2b1\n",
].join("")

const killed_truth = [
  `{"arm":{"joints":[{"name":"wrist","limits":{"low":-10,"high":10},"switch":0,"speed":10}],`,
  `"zones":[]},"motors":[{"switch":0,"position":-4,"travel":8}],"collisions":0,`,
  `"tally":{"rig_id":3086160970108141,"count":2,"last":{"joint":0,"motion":{"direction":"up",`,
  `"steps":13,"stops_at_switch":false},"id":1012832822805234}},"last_taken":2}`,
  "\n86d2dc8b\n",
].join("")

test "a rig that was saved with a move in doubt still opens, and plan looks for its switch" {
  with_rig(() => {
    Backup { journal: copy killed_journal.bytes, truth: copy killed_truth.bytes }.restore()
    stdout = """
      to look for the switch of wrist, which may be out of reach:
        wrist -4 or until its switch
        wrist +7 or until its switch
      if that finds nothing,
      wrist has no safe way from -3..10 to its switch at 0:
        moving -10 risks wrist against its hard stop (wrist at -13)
        moving +3 risks wrist against its hard stop (wrist at 13)

      """
    expect run_command("plan rig")
      == CommandResult { ..refusal(3, "no safe recovery for 1 joint"), stdout }
  })
}

// A new rig, with a post in the way of its slide.
const unused_journal = [
  `{"arm":{"joints":[{"name":"slide","limits":{"low":0,"high":10},"switch":0,"speed":10},`,
  `{"name":"lift","limits":{"low":-5,"high":5},"switch":0,"speed":10}],"zones":[{"name":"post",`,
  `"spans":[{"low":4,"high":6},{"low":-2,"high":2}]}]},"tracks":[{"switch":0,`,
  `"confirmed_range":{"low":0,"high":0},"confirmed_travel":0},{"switch":0,`,
  `"confirmed_range":{"low":0,"high":0},"confirmed_travel":0}],`,
  `"tally":{"rig_id":7927131797296417,"count":0}}`,
  "\n2bb3853a\n",
].join("")

const unused_truth = [
  `{"arm":{"joints":[{"name":"slide","limits":{"low":0,"high":10},"switch":0,"speed":10},`,
  `{"name":"lift","limits":{"low":-5,"high":5},"switch":0,"speed":10}],"zones":[{"name":"post",`,
  `"spans":[{"low":4,"high":6},{"low":-2,"high":2}]}]},"motors":[{"switch":0,"position":0,`,
  `"travel":0},{"switch":0,"position":0,"travel":0}],"collisions":0,`,
  `"tally":{"rig_id":7927131797296417,"count":0},"last_taken":0}`,
  "\n2d4532aa\n",
].join("")

test "a rig that was saved before its first move still opens, and plan goes around its post" {
  with_rig(() => {
    Backup { journal: copy unused_journal.bytes, truth: copy unused_truth.bytes }.restore()
    stdout = "every joint is known exactly\nto reach the goal:\n  lift +3\n  slide +10\n  lift -3\n"
    expect run_command("plan rig slide=10") == CommandResult { stdout }
  })
}
