// Checks that close boats go out together, going only by what the sighters are handed.
import server/scenarios { set_disk_fault, write_bytes }
import ../helpers {
  ids, move_line, receive, reconnect, send, short_blip, slow_save, start_with_margin, with_blips,
}
import ./model { Sighter }

with scenarios

// A team of sighters who decide all that they're handed. They know nothing of the server's rules.
type Team {
  groups: [List<Text>?; 3] = [some([]), some([]), some([])],  // none for a sighter who is waiting
  handed: List<List<Text>> = [],
}

fn Team.hear(edit self, sighter: Sighter, reply: Str) {
  if reply == "" { return }
  @groups[Int(sighter)] = ids(reply)
  @handed.push(ids(reply))
}

fn Team.listen(edit self) {
  for sighter in Sighter.all {
    if @groups[Int(sighter)] is none { @hear(sighter, receive(sighter.name)) }
  }
}

fn Team.decide(edit self, sighter: Sighter) {
  group = @groups[Int(sighter)] else return
  for id in group { expect send(sighter.name, "REJECT {id}") == "OK" }
  expect send(sighter.name, "RELEASE") == "OK"
  @groups[Int(sighter)] = some([])
}

fn Team.ask(edit self, sighter: Sighter) {
  if @groups[Int(sighter)].take() is not none { @hear(sighter, send(sighter.name, "NEXT")) }
}

type Pick = u8 where it < 6

type Turn =
  | ask(Sighter)
  | decide(Sighter)
  | retime(id: Pick, line: Pick, asks_meanwhile: Sighter?)
  | restart

type Turns = List<Turn> where it.size <= 12

fn Team.play(edit self, turn: Turn) {
  match turn {
    :ask(sighter) => @ask(sighter)
    :decide(sighter) => @decide(sighter)
    :retime(id, line, asks_meanwhile) => {
      move_line(Int(line) - 4)
      set_disk_fault(:slow(1s), optional: true)
      reply = send("officer", "RETIME {id % 3}")
      if asks_meanwhile is some(sighter) { @ask(sighter) }
      if reply == "" {
        expect write_bytes("officer", "", slow_save).bytes().starts_with("OK")
      }

      set_disk_fault(:ok)
    }
    :restart => {
      start_with_margin(none)
      reconnect(["officer", "ann", "bo", "cy"])
      self = Team { handed: @handed }
    }
  }

  @listen()
}

test "whatever is retimed or restarted, boats that end up close have gone to one sighter together" (
  turns: Turns,
) {
  with_blips([], () => {
    // No two blips are close until one is retimed.
    start_with_margin(2000)
    reconnect(["officer", "tracker", "ann", "bo", "cy"])
    for id in 0..3 { _ = send("tracker", short_blip(id, 1000 + 2001 * id)) }

    var team = Team {}
    for turn in [Turn.ask(:ann)] + turns { team.play(turn) }

    // No more than three groups are left to decide.
    for _ in 0..4 {
      for sighter in Sighter.all {
        for turn in [Turn.decide(sighter), :ask(sighter)] { team.play(turn) }
      }
    }

    listed = send("officer", "BLIPS")
    expect listed.count("rejected") == 3
    crossings = listed.lines()[1..].filter_map(line => line.words().get(1)?.to_int())
    for id in 0..2 {
      if crossings[id + 1] - crossings[id] <= 2000 {
        expect team.handed.any(group => group.has("{id}") and group.has("{id + 1}"))
      }
    }
  })
}
