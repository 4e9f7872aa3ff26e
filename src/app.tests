import ./actions { Action, Actions, Start }
import ./model { Desk, Model, Snapshot }
import ./piece { EndName }
import ./screens { down, escape, press, up }
import ./tray_file

// The end that this action would have highlighted in the list of mates.
fn highlighted(app: App, action: Action) -> EndName? {
  :mate(side, row, _) = action else return none
  rows = mates.list(app.work, Face { place: (try app.selected()).place, side })
  (rows.get(row) else rows.last())?.name
}

// Takes each action in the program and in the model, and compares them.
fn check_against_model(start: Start, actions: [Action]) {
  var app = App { work: start.work() }
  var model = Model { now: Snapshot { desk: Desk.of(app.work) } }
  for action in actions {
    model.apply(action, highlighted(app, action))
    _ = press(edit app, action.keys(app.selected()?.piece), size: (20, 6))
    expect Desk.of(app.work) == model.now.desk
    expect (app.cursor.lane, app.cursor.slot) == (model.now.lane, model.now.slot)
    expect app.is_holding == model.is_holding and app.form is none and app.mate_list is none
    expect (app.past.size, app.undone.size) == (model.past.size, model.undone.size)
  }
}

test "each key does what it does in a plain model" (start: Start, actions: Actions) {
  set_time_limit(120s)
  check_against_model(start, actions)
}

// Generated lists are mostly short, and it takes many steps to fill, fit and then disturb a run.
test "a long session agrees with the model too" (start: Start, actions: [Action; 80]) {
  set_time_limit(120s)
  check_against_model(start, actions)
}

// A ruling seldom meets a confirmation, a break or a removal by chance, so this begins with many.
test "a session that begins with rulings agrees with the model" (
  start: Start,
  actions: [Action; 40],
) {
  set_time_limit(120s)
  var ruling = List<Action>()
  for number in 1..=5 {
    ruling.extend([:find(number), :mate(:top, 0, :rule_out), :mate(:bottom, 0, :rule_out)])
  }

  check_against_model(start, ruling + actions)
}

// Taking each action twice makes many that change nothing, such as the same entry in the log.
test "only what changes the saved tray is a step to undo, or ends redo" (
  start: Start,
  actions: [Action; 20],
) {
  set_time_limit(120s)
  var app = App { work: start.work() }
  for action in actions.flat_map(each => [each, each]) {
    if action is :undo | :redo { continue }

    // This leaves something to redo.
    _ = press(edit app, "m20\r{escape}u", size: (20, 6))
    (saved, past, undone) = (tray_file.encode(app.work), copy app.past, copy app.undone)
    _ = press(edit app, action.keys(app.selected()?.piece), size: (20, 6))
    if tray_file.encode(app.work) == saved {
      expect app.past.size == past.size and app.undone == undone
    } else {
      expect app.past.size == past.size + 1 and app.undone.is_empty()
    }
  }
}

test "a carry reads as a refusal only if nothing moved, and a jump says where it went" (
  start: Start,
) {
  set_time_limit(120s)
  work = start.work()
  for piece in work.tray.pieces() {
    for (key, step) in [(up, -1), (down, 1)] {
      var app = App { work }
      _ = press(edit app, "g{piece.number}\r ", size: (20, 6))
      next = app.cursor.lane + step
      _ = press(edit app, key, size: (20, 6))
      lane = app.cursor.lane
      if app.work == work {
        expect app.notice.starts_with("That would overfill run {next + 1} ")
          == (0 <= next < work.tray.lanes.size)
      } else if lane == next {
        expect app.notice == ""
      } else {
        went = if lane == work.tray.loose_lane() { "loose" } else { "to run {lane + 1}" }
        expect app.notice == "It went {went}, since run {next + 1} had no room."
      }
    }
  }
}
