// The saved record of one race, and the ways to look things up in it. Its other parts have the
// edits, the saves, the rules that every save keeps, and the queries behind groups and results.
part race_edits, race_queries, race_rules, race_saves

import server/rules
import server/saved_state
import server/store
import ./finish_line { FinishLine, Fix }
import ./refusal { Refusal }
import ./scoring { Score }
import ./timeline { Mark, Timeline }
import ./units { main_class, BlipId, ClassName, Code, Rating, Sail, Time }

// The claims give these four as plain numbers on purpose. A claim that named the constant would
// still be proved after a slip in it. So to change one, change its claims too.
const max_classes = 50
const max_boats = 5_000
const max_blips = 10_000
const default_margin: Time = 1_000

pub data Class { start: Time? = none }

pub data Boat { rating: Rating, class: ClassName = main_class, code: Code? = none }

// A boat that's out is still on the water, as far as the committee knows.
pub type Status = out | finished | coded(Code)

// A rejected blip wasn't a finish. It may have been a spectator, or a boat that missed the line. A
// skipped one has been set aside by a sighter who couldn't tell.
pub type Verdict = pending | confirmed(Sail) | rejected | skipped

pub data Blip { before: Fix, after: Fix, crossing: Time, verdict: Verdict = :pending }
  where before.time <= crossing <= after.time

// Returns the boat and its crossing time. This is the only way for a blip to reach the results.
pub fn Blip.finish(self) -> Score? {
  :confirmed(sail) = @verdict else return none
  Score { sail, time: @crossing }
}

// Whether it's still unknown if this was a finish, or whose.
pub fn Blip.is_undecided(self) -> Bool { @verdict is :pending | :skipped }

pub data BlipIndexes { sail: store.Index<Sail> }

pub BlipIndexes is store.Indexes<BlipId, Blip> {
  // The key is unique, so the store refuses any change that would have a boat finish twice.
  fn add_keys(edit self, _id: BlipId, blip: Blip) {
    if blip.verdict is :confirmed(sail) { @sail.add_unique(sail) }
  }
}

pub type Race {
  // MAIN has no row, so that it exists in a new race and in one from before there were classes.
  // `class` hides the difference.
  pub readonly main_start: Time? = none,
  pub readonly other_classes: store.Table<ClassName, Class> =
    store.Table(max_rows: max_classes - 1),

  // A blip keeps its crossing time if the line is moved afterwards, until it's retimed.
  pub line: FinishLine? = none,

  // The tracker has reported every crossing up to this time. It may go back, so that one wrong time
  // far in the future can be corrected.
  pub reported_through: Time = 0,

  // It's none until a server first starts on this race. Read it through `margin`.
  tie_margin: Time? = none,

  pub readonly boats: store.Table<Sail, Boat> = store.Table(max_rows: max_boats),
  pub readonly blips: store.Table<BlipId, Blip, store.InMemory, BlipIndexes> =
    store.Table(max_rows: max_blips),
}

pub Race is store.Tables { main_start as "start" }

pub const database = saved_state.Database<Race>.new()

// ## Looking things up

// Blips that cross this close together go to one sighter.
pub fn Race.margin(self) -> Time {
  claim result == (@tie_margin else 1_000)

  @tie_margin else default_margin
}

pub fn Race.class(self, name: ClassName) -> Class? {
  if name == main_class { Class { start: @main_start } } else { @other_classes.get(name) }
}

pub fn Race.class_names(self) -> List<ClassName> {
  (@other_classes.all().keys() + [main_class]).sorted()
}

// It's none if the class has no start, or doesn't exist.
pub fn Race.start(self, class: ClassName) -> Time? { @class(class)?.start }

// Whether a boat of this class that crossed at this time would have finished before its start.
fn Race.is_before_start(self, crossing: Time, class: ClassName) -> Bool {
  @start(class) is some(start) and crossing < start
}

pub fn Race.check_class(self, name: ClassName) {
  if @class(name) is none { fail Refusal.no_class }
}

// Blips are never removed, so an id that was handed out can always be looked up.
pub fn Race.blip(self, id: BlipId) -> Blip { @blips.get(id) else panic("a blip was removed") }

// The blip that a boat is confirmed on.
fn Race.blip_of(self, sail: Sail) -> Blip? { @blips.find(it => it.sail, sail)?.1 }

// The boat that's confirmed on a blip.
fn Race.finisher(self, blip: Blip) -> Boat? {
  :confirmed(sail) = blip.verdict else return none
  @boats.get(sail)
}
