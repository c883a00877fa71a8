// Takes generated actions on both the server and the model in model.tests, and compares them.
import server/scenarios { checkpoint, power_loss }
import ../helpers {
  receive, reconnect, send, set_line, short_blip, sign_in, start_with_margin, warnings_for,
  with_server,
}
import ./model { Model, Sighter }

with scenarios

// There are so few boats, blips and times that steps often meet. The times are a margin apart or a
// millisecond more, and the ratings give both ties and exact halves.
type Pick = u8 where it < 6
const times = [2000, 3000, 3000, 4001, 6000, 8001]
const ratings = [1000, 500, 1500, 1000, 750, 333]  // in thousandths
const sails: List<Text> = ["GBR1", "IRL2", "USA3", "NZL4", "GBR1", "FRA5"]
const codes: List<Text> = ["DSQ", "CLEAR", "OCS", "DNF", "CLEAR", "XYZ"]

// A step of a millimetre joins or splits a group, or passes a start. No blip crosses the last line.
const line_ys = [0, -1, 1, -10, 30, 31]

// What a start gives as `--tie-margin-ms`, if anything.
const margins: List<Int?> = [none, 1000, 999, none, 1001, 2000]

// An empty name is left out of the request. FAST exists only once a step has added it.
const classes: List<Text> = ["", "SLOW", "", "MAIN", "SLOW", "FAST"]

type Action =
  | add_class(Pick)
  | enter(sail: Pick, rating: Pick, class: Pick)
  | move_boat(sail: Pick, class: Pick)
  | set_start(Pick, class: Pick)
  | set_code(sail: Pick, code: Pick)
  | blip(id: Pick, time: Pick)
  | retime(id: Pick, line: Pick)
  | report(Pick)
  | reopen(Pick)
  | next(Sighter)
  | confirm(Sighter, blip: Pick, sail: Pick)
  | confirm_group(Sighter)
  | reject(Sighter, blip: Pick)
  | skip(Sighter, blip: Pick)
  | release(Sighter)
  | drop_out(Sighter)
  | lose_power(margin: Pick)

// It all takes under a minute, so no hold times out.
type Actions = List<Action> where it.size <= 24

const all_listings = """
  BLIPS
  CLASSES
  FINISHES
  RESULTS
  BOATS
  FINISHES SLOW
  RESULTS SLOW
  BOATS SLOW
  FINISHES FAST
  RESULTS FAST
  BOATS FAST
  """

test "the server agrees with a plain model" (margin: Pick, crossings: [Pick; 4], actions: Actions) {
  with_server(() => {
    sign_in(["ann", "bo", "cy"])
    expect send("officer", set_line) == "OK"

    var model = Model()
    act(edit model, :lose_power(margin))
    act(edit model, :add_class(1))
    for number in u8(0)..4 {
      act(edit model, :enter(number, number, number))
      act(edit model, :blip(number, crossings[number]))
    }

    for action in [Action.set_start(0, 0), :set_start(0, 1), :report(5), :next(:ann), :next(:bo)]
        + actions {
      act(edit model, action)
      expect send("officer", all_listings) == model.listings(["", "SLOW", "FAST"])
    }
  })
}

// Takes the action on both the server and the model, and compares all that each client is sent.
fn act(edit model: Model, action: Action) {
  var asker: Sighter? = none, answer = ""
  match action {
    :add_class(class) =>
      expect send("officer", "CLASS {classes[class]}") == model.add_class(classes[class])
    :enter(sail, rating, class) => {
      factor = "{ratings[rating] / 1000}.{(ratings[rating] % 1000).zero_pad(3)}"
      expect send("officer", "ENTER {sails[sail]} {factor} {classes[class]}")
        == model.enter(sails[sail], ratings[rating], classes[class])
    }
    :move_boat(sail, class) => expect send("officer", "MOVE {sails[sail]} {classes[class]}")
      == model.move_boat(sails[sail], classes[class])
    :set_start(time, class) => {
      start = if time == 0 { 1000 } else { times[time] }
      expect send("officer", "START {start} {classes[class]}")
        == model.set_start(start, classes[class])
    }
    :set_code(sail, code) => expect send("officer", "CODE {sails[sail]} {codes[code]}")
      == model.set_code(sails[sail], codes[code])
    :blip(id, time) => {
      since = checkpoint()
      request = short_blip(id, times[time])
      reply = send("tracker", request)
      expect reply == model.add_blip(id, times[time])
      expect since.log_lines().filter(line => line.starts_with("warn"))
        == warnings_for(request, reply)
    }
    :retime(id, line) => {
      y = line_ys[line]
      expect send("officer", "LINE 0 {y} 90000 {y}") == model.move_line(y)
      expect send("officer", "RETIME {id}") == model.retime(id)
    }
    :report(time) => {
      through = times[time] + model.margin
      expect send("tracker", "REPORTED {through}") == model.report(through)
    }
    :reopen(id) => expect send("officer", "REOPEN {id}") == model.reopen(id)
    :confirm(sighter, pick, sail) =>
      decide(edit model, sighter, aim(model, sighter, pick), sails[sail])
    :confirm_group(sighter) => for id in model.group(sighter) {
      decide(edit model, sighter, id, sails[id])
    }
    :reject(sighter, pick) => decide(edit model, sighter, aim(model, sighter, pick), none)

    // A waiting sighter's requests would be put off, so it sends none.
    :skip(sighter, pick) => if not model.waiting.has(sighter) {
      id = aim(model, sighter, pick)
      expect send(sighter.name, "SKIP {id}") == model.skip(sighter, id)
    }
    :next(sighter) => if not model.waiting.has(sighter) {
      model.ask(sighter)
      (asker, answer) = (sighter, send(sighter.name, "NEXT"))
    }
    :release(sighter) => if not model.waiting.has(sighter) {
      model.leave(sighter)
      expect send(sighter.name, "RELEASE") == "OK"
    }
    :drop_out(sighter) => {
      model.leave(sighter)
      reconnect([sighter.name])
    }
    :lose_power(margin) => {
      power_loss()
      since = checkpoint()
      start_with_margin(margins[margin])
      if not model.restart(margins[margin]) {
        expect since.exit_codes() == [1]
        start_with_margin(none)
      }

      reconnect(["officer", "tracker", "ann", "bo", "cy"])
    }
  }

  waiting = copy model.waiting
  sent = model.serve()
  for sighter in waiting {
    heard = if sighter == asker { answer } else { receive(sighter.name) }
    expect heard == (sent.get(sighter) else "")
  }
}

// Chooses a blip, which is usually one that the sighter holds.
fn aim(model: Model, sighter: Sighter, pick: Pick) -> Int {
  model.group(sighter).get(pick / 2) else pick
}

fn decide(edit model: Model, sighter: Sighter, id: Int, sail: Text?) {
  if model.waiting.has(sighter) { return }
  request = if sail is some(boat) { "CONFIRM {id} {boat}" } else { "REJECT {id}" }
  expect send(sighter.name, request) == model.decide(sighter, id, sail)
}
