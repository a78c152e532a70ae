// The stored data. Rows are kept in memory, and each change is synced to disk before its response
// is sent.
part rules

import json { Json }
import server/saved_state { Tx }
import server/store
import ./marking { Marking }
import ./names { Name, search_form }

// Roles in the shop. Every other account has role 0, and a manager is also a locksmith.
pub const locksmith_role = 1
pub const manager_role = 2

// An account. It's never renamed or removed, so a row can keep its name.
pub data Person is Json { id: Text, name: Text }

// Who did something, and when.
pub data Stamp is Json { by: Person, at: Moment }

// A building has one set of locks.
pub data Building { name: Name, owner: Person }
pub data BuildingIndexes { owner: store.Index<Text> }

pub BuildingIndexes is store.Indexes<Text, Building> {
  fn add_keys(edit self, _id: Text, building: Building) { @owner.add(building.owner.id) }
}

// Someone's time as a signatory. If they're removed and appointed again, it gets a new `id`.
pub data Appointment { id: Text, name: Text, since: Moment }
pub data SignatoryIndexes { person: store.Index<Text> }

pub SignatoryIndexes is store.Indexes<(Text, Text), Appointment> {
  fn add_keys(edit self, key: (Text, Text), _appointment: Appointment) { @person.add(key.1) }
}

pub type CopyLimit = Int where it >= 0

pub data Pattern {
  building: Text,
  limit: CopyLimit,
  replacement: Marking? = none,  // the owner's present order, or the one that was carried out
  retired: Stamp? = none,
}

pub data PatternIndexes { building: store.Index<Text>, replacement: store.Index<Text> }

pub PatternIndexes is store.Indexes<Marking, Pattern> {
  fn add_keys(edit self, _code: Marking, pattern: Pattern) {
    @building.add(pattern.building)
    if pattern.replacement is some(code) { @replacement.add(code) }
  }
}

// `appointment` is the id of the approver's Appointment at the time.
pub data Approval { given: Stamp, appointment: Text }
pub type Stage = pending | approved(Approval) | issued(Marking)

pub data KeyRequest {
  building: Text,
  pattern: Marking,
  holder: Name,
  requested: Stamp,
  stage: Stage = :pending,
}

pub data RequestIndexes {
  open: store.Index<Text>,      // by building
  approved: store.Index<Text>,  // by the approver's appointment
  pattern: store.Index<Text>,
}

pub RequestIndexes is store.Indexes<Text, KeyRequest> {
  fn add_keys(edit self, _id: Text, request: KeyRequest) {
    // The quota and its claim both count with this index.
    claim every building: Text {
      @open.has(building)
        == ((old @open).has(building)
          or (building == request.building and request.stage is :pending | :approved(_)))
    }

    @pattern.add(request.pattern)
    if request.stage is not :issued(_) { @open.add(request.building) }
    if request.stage is :approved(approval) { @approved.add(approval.appointment) }
  }
}

// One physical key. Its record only grows: each of the last four stamps is set once at most.
pub data Key {
  building: Text,
  pattern: Marking,
  holder: Name,
  request: Text,
  approved: Stamp,
  issued: Stamp,
  lost: Stamp? = none,
  written_off: Stamp? = none,
  returned: Stamp? = none,
  destroyed: Stamp? = none,
}

pub type KeyStatus = held | lost | written_off | returned | destroyed

pub fn Key.status(self) -> KeyStatus {
  if @destroyed is not none { return :destroyed }
  if @returned is not none { return :returned }
  if @written_off is not none { return :written_off }
  if @lost is not none { :lost } else { :held }
}

// A key is *counted* against its pattern's limit until it's returned or destroyed. A counted key is
// either *out*, which means held or lost, or written off.
pub data KeyIndexes {
  building: store.Index<Text>,
  holder: store.Index<(Text, Text)>,  // with the building first
  pattern: store.Index<Text>,
  counted: store.Index<Text>,           // by pattern
  written_off: store.Index<Text>,       // the counted keys that are written off, by pattern
  holdings: store.Index<(Text, Text)>,  // the keys that are out, by building and holder
}

pub KeyIndexes is store.Indexes<Marking, Key> {
  fn add_keys(edit self, _serial: Marking, key: Key) {
    // The routes and the limit's rule both count with this index, so only this would notice a slip.
    claim every pattern: Text {
      @counted.has(pattern)
        == ((old @counted).has(pattern)
          or (pattern == key.pattern and key.returned is none and key.destroyed is none))
    }

    // The owner's review is read from these two, so each counted key has to be in just one.
    claim every pattern: Text {
      @written_off.has(pattern)
        == ((old @written_off).has(pattern)
          or (pattern == key.pattern
            and key.written_off is not none
            and key.returned is none
            and key.destroyed is none))
    }

    claim every entry: (Text, Text) {
      @holdings.has(entry)
        == ((old @holdings).has(entry)
          or (entry == (key.building, search_form(key.holder))
            and key.written_off is none
            and key.returned is none
            and key.destroyed is none))
    }

    // A search of a building's keys is read from this one, so it has to have them all.
    claim every entry: (Text, Text) {
      @holder.has(entry)
        == ((old @holder).has(entry) or entry == (key.building, search_form(key.holder)))
    }

    held_by = (key.building, search_form(key.holder))
    @building.add(key.building)
    @holder.add(held_by)
    @pattern.add(key.pattern)
    match key.status() {
      :held | :lost => {
        @counted.add(key.pattern)
        @holdings.add(held_by)
      }
      // It may still open a door, so it keeps its place under the limit.
      :written_off => {
        @counted.add(key.pattern)
        @written_off.add(key.pattern)
      }
      :returned | :destroyed => {}
    }
  }
}

pub type State {
  pub buildings: store.Table<Text, Building, store.InMemory, BuildingIndexes> = store.Table(),
  // By building and account. It has only those who are signatories now.
  pub signatories: store.Table<(Text, Text), Appointment, store.InMemory, SignatoryIndexes> =
    store.Table(),
  // By code, so that no two buildings share one.
  pub patterns: store.Table<Marking, Pattern, store.InMemory, PatternIndexes> = store.Table(),
  pub requests: store.Table<Text, KeyRequest, store.InMemory, RequestIndexes> = store.Table(),
  // By serial number. A row is never removed, which is what stops its number from being used again.
  pub keys: store.Table<Marking, Key, store.InMemory, KeyIndexes> = store.Table(),
}

pub State is store.Tables

pub const database = saved_state.Database<State>.new()

pub fn State.counted_keys(self, pattern: Str) -> Int { @keys.count_by(it => it.counted, pattern) }

// How many of the counted keys are written off. The rest are out.
pub fn State.written_off_keys(self, pattern: Str) -> Int {
  @keys.count_by(it => it.written_off, pattern)
}

// A key has no stamp of its own for this, so a retirement needn't rewrite any key's record.
pub fn State.retirement_of(self, key: Key) -> Stamp? {
  pattern = @patterns.get(key.pattern) else panic("a key keeps its pattern")
  pattern.retired
}

// The request was approved during an appointment that has since ended.
pub spec fn State.has_lapsed(self, request: KeyRequest) -> Bool {
  request.stage is :approved(approval)
    and @signatories.row((request.building, approval.given.by.id))?.id != approval.appointment
}
