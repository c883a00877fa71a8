// A slow, plain model of the committee's server, written from README.md and NOTES.md. It shares no
// code with the server.

pub type Sighter = ann | bo | cy

data Sighting {
  id: Int,
  at_zero: Int,  // when the bow was at y = 0, which stands for its fixes
  crossing: Int,
  sail: Text? = none,
  is_pending: Bool = true,
  is_skipped: Bool = false,
}

pub type Model {
  pub readonly margin: Int = 1_000,
  classes: List<Text> = ["MAIN"],
  starts: Map<Text, Int> = Map(),
  line_y: Int = 0,
  reported_through: Int = 0,
  ratings: Map<Text, Int> = Map(),  // in thousandths
  class_of: Map<Text, Text> = Map(),
  codes: Map<Text, Text> = Map(),
  blips: List<Sighting> = [],
  groups: [List<Int>; 3] = [[], [], []],  // the ids that each sighter holds
  pub readonly waiting: List<Sighter> = [],
}

pub fn Model.new() -> Model { Model {} }

pub fn Model.group(self, sighter: Sighter) -> List<Int> { @groups[Int(sighter)] }

// Returns whether the server starts again, with this margin on its command line or with none.
pub fn Model.restart(edit self, margin: Int?) -> Bool {
  for sighter in Sighter.all { @leave(sighter) }
  asked = margin else return true
  if asked > @margin and not @blips.is_empty() { return false }
  @margin = asked
  true
}

// ## Requests, each of which returns its reply

// Throughout, a class that's empty is one that the request didn't name.
fn Model.lacks(self, class: Str) -> Bool { class != "" and not @classes.has(class) }

pub fn Model.add_class(edit self, name: Str) -> Text {
  if name == "" { return "ERR bad" }
  @classes.push_unique(name)
  "OK"
}

pub fn Model.enter(edit self, sail: Str, thousandths: Int, named: Str) -> Text {
  if @lacks(named) { return "ERR no_class" }
  class: Text = if named == "" { @class_of.get(sail) else "MAIN" } else { named }
  if @class_of.has(sail) and @class_of[sail] != class { return "ERR exists" }
  @ratings[sail] = thousandths
  @class_of[sail] = class
  "OK"
}

pub fn Model.move_boat(edit self, sail: Str, class: Str) -> Text {
  if class == "" { return "ERR bad" }
  if @lacks(class) { return "ERR no_class" }
  if not @ratings.has(sail) { return "ERR no_boat" }
  start = @starts.get(class) else 0
  if @finishes("").any(finish => finish.1 == sail and finish.0 < start) { return "ERR early" }
  @class_of[sail] = class
  "OK"
}

pub fn Model.set_start(edit self, start: Int, named: Str) -> Text {
  if @lacks(named) { return "ERR no_class" }
  class = if named == "" { "MAIN" } else { named }
  if @finishes(class).any(finish => finish.0 < start) { return "ERR early" }
  @starts[class] = start
  "OK"
}

pub fn Model.set_code(edit self, sail: Str, word: Str) -> Text {
  if word is not ("DNS" | "OCS" | "DNF" | "RET" | "DSQ" | "CLEAR") { return "ERR bad" }
  if not @ratings.has(sail) { return "ERR no_boat" }
  if word == "CLEAR" { @codes.swap_remove(sail) } else { @codes[sail] = word }
  "OK"
}

// The line always runs from west to east.
pub fn Model.move_line(edit self, y: Int) -> Text {
  @line_y = y
  "OK"
}

// Every bow goes north from y = -10 to y = 30, and takes 10 ms for each millimetre.
fn Model.crossing(self, at_zero: Int) -> Int? {
  if -10 <= @line_y <= 30 { at_zero + 10 * @line_y } else { none }
}

pub fn Model.add_blip(edit self, id: Int, at_zero: Int) -> Text {
  if @blips.first_where(blip => blip.id == id) is some(known) {
    return if known.at_zero == at_zero { "OK {known.crossing}" } else { "ERR exists" }
  }

  crossing = @crossing(at_zero) else return "ERR no_crossing"
  @blips.push(Sighting { id, at_zero, crossing })
  "OK {crossing}"
}

pub fn Model.retime(edit self, id: Int) -> Text {
  at = @blips.find_where(blip => blip.id == id) else return "ERR no_blip"
  crossing = @crossing(@blips[at].at_zero) else return "ERR no_crossing"
  if @blips[at].sail is some(boat) and crossing < (@starts.get(@class_of[boat]) else 0) {
    return "ERR early"
  }

  was = copy @blips[at]
  close_before = @close_to(was.crossing)
  joins = @close_to(crossing).any(other => other != id and not close_before.has(other))
  if joins and @groups.any(held => held.has(id)) { return "ERR held" }

  @blips[at].crossing = crossing
  if joins { _ = @reopen(id) }
  if joins and not was.is_pending { "OK {crossing} reopened" } else { "OK {crossing}" }
}

fn Model.close_to(self, time: Int) -> List<Int> {
  @blips.filter(blip => time - @margin <= blip.crossing <= time + @margin).map(blip => blip.id)
}

pub fn Model.report(edit self, through: Int) -> Text {
  @reported_through = through
  "OK"
}

// With no sail number, it rejects the blip.
pub fn Model.decide(edit self, sighter: Sighter, id: Int, sail: Text?) -> Text {
  if not @group(sighter).has(id) { return "ERR not_held" }
  at = @blips.find_where(blip => blip.id == id) else panic("a held blip exists")
  if sail is some(boat) {
    if not @ratings.has(boat) { return "ERR no_boat" }
    if @blips[at].crossing < (@starts.get(@class_of[boat]) else 0) { return "ERR early" }
    if @blips.any(other => other.sail == sail and other.id != id) { return "ERR finished" }
  }

  @blips[at] = Sighting { ..@blips[at], sail, is_pending: false, is_skipped: false }
  "OK"
}

pub fn Model.skip(edit self, sighter: Sighter, id: Int) -> Text {
  if not @group(sighter).has(id) { return "ERR not_held" }
  at = @blips.find_where(blip => blip.id == id) else panic("a held blip exists")
  @blips[at] = Sighting { ..@blips[at], sail: none, is_pending: false, is_skipped: true }
  "OK"
}

pub fn Model.reopen(edit self, id: Int) -> Text {
  at = @blips.find_where(blip => blip.id == id) else return "ERR no_blip"
  @blips[at] = Sighting { ..@blips[at], sail: none, is_pending: true, is_skipped: false }
  "OK"
}

// ## The queue

// The sighter no longer holds a group, or waits for one.
pub fn Model.leave(edit self, sighter: Sighter) {
  @groups[Int(sighter)] = []
  @waiting.retain(other => other != sighter)
}

pub fn Model.ask(edit self, sighter: Sighter) {
  @leave(sighter)
  @waiting.push(sighter)
}

// Hands out all the groups that it can, and returns what each sighter is sent.
pub fn Model.serve(edit self) -> Map<Sighter, Text> {
  var sent = Map<Sighter, Text>()
  for seed in @blips.sorted_by(blip => blip.crossing) {
    group = @group_around(seed)
    is_free = group.all(blip => @groups.all(held => not held.has(blip.id)))
    is_complete = group.all(blip => blip.crossing + @margin <= @reported_through)
    if seed.is_pending and is_free and is_complete and not @waiting.is_empty() {
      sighter = @waiting.remove(0)
      @groups[Int(sighter)] = group.map(blip => blip.id)
      sent[sighter] = list_blips(group)
    }
  }

  sent
}

fn Model.group_around(self, seed: Sighting) -> List<Sighting> {
  var group: List<Sighting> = [seed]
  for _ in @blips {
    group =
      @blips.filter(blip => group.any(other => (blip.crossing - other.crossing).abs() <= @margin))
  }

  group.sorted_by(blip => (blip.crossing, blip.id))
}

// ## Listings

// The replies to BLIPS and CLASSES, and then to FINISHES, RESULTS and BOATS for each class here.
pub fn Model.listings(self, classes: [Str]) -> Text {
  var replies: List<Text> = [list_blips(@blips.sorted_by(blip => blip.id)), @list_classes()]
  for class in classes {
    if @lacks(class) {
      replies.extend(List.filled(3, "ERR no_class"))
    } else {
      replies.push(@list_places(@finishes(class), []))
      replies.push(@list_results(if class == "" { "MAIN" } else { class }))
      replies.push(@list_boats(class))
    }
  }

  replies.join("\n")
}

// Each confirmed boat's crossing time and sail number.
fn Model.finishes(self, class: Str) -> List<(Int, Text)> {
  fleet = @blips.filter_map(blip => blip.sail.map(sail => (blip.crossing, sail)))
  fleet.filter(finish => class == "" or @class_of[finish.1] == class)
}

fn Model.list_results(self, class: Str) -> Text {
  start = @starts.get(class) else return "ERR no_start"
  placed = @finishes(class).filter(finish => not @codes.has(finish.1)).map(((crossing, sail)) => {
    thousandths = (crossing - start) * @ratings[sail]
    (thousandths / 1000 + if thousandths % 1000 >= 500 { 1 } else { 0 }, sail)
  })

  @list_places(placed, @codes.keys().filter(sail => @class_of[sail] == class))
}

fn Model.sails(self, class: Str) -> List<Text> {
  @ratings.keys().filter(sail => class == "" or @class_of[sail] == class).sorted()
}

fn Model.status(self, sail: Str) -> Text {
  @codes.get(sail) else if @blips.any(blip => blip.sail == sail) { "finished" } else { "out" }
}

fn Model.list_boats(self, class: Str) -> Text {
  var text = "OK {@sails(class).size}"
  for sail in @sails(class) {
    rating = "{@ratings[sail] / 1000}.{(@ratings[sail] % 1000).zero_pad(3)}000"
    text.add("\n{sail} {@class_of[sail]} {rating} {@status(sail)}")
  }

  text
}

fn Model.list_classes(self) -> Text {
  var text = "OK {@classes.size}"
  for class in @classes.sorted() {
    start = @starts.get(class).map(time => "{time}") else "-"
    out = @sails(class).count(sail => @status(sail) == "out")
    text.add("\n{class} {start} {@sails(class).size} {out}")
  }

  text
}

fn list_blips(blips: [Sighting]) -> Text {
  var text = "OK {blips.size}"
  for blip in blips {
    unconfirmed = if blip.is_pending {
      "pending"
    } else if blip.is_skipped {
      "skipped"
    } else {
      "rejected"
    }

    text.add("\n{blip.id} {blip.crossing} 7 30 ")
    text.add(if blip.sail is some(sail) { "confirmed {sail}" } else { unconfirmed })
  }

  text
}

fn Model.list_places(self, boats: [(Int, Text)], coded: [Text]) -> Text {
  pending = @blips.count(blip => blip.is_pending or blip.is_skipped)
  var text = "OK {boats.size + coded.size} pending={pending}"
  for (time, sail) in boats.sorted() {
    text.add("\n{1 + boats.count(other => other.0 < time)} {sail} {time}")
    if boats.any(other => other.0 == time and other.1 != sail) { text.add(" tie") }
  }

  for sail in coded.sorted() { text.add("\n- {sail} {@codes[sail]}") }

  text
}
