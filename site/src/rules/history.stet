// What the logbook says has happened to one item since the last weighing.
import json { Json }
import time { Date }

pub table Change | label: Str {
  installed      | "Installed"
  removed        | "Removed"
}

pub data Entry { date: Date, change: Change, reference: Text = "" }

pub type History { pub readonly was_aboard: Bool, pub readonly entries: List<Entry> }
  // Only what's aboard is removed, and only what isn't is installed.
  claim if @entries.size > 0 { (@entries[0].change == :removed) == @was_aboard }
  claim every i in 1..@entries.size { @entries[i].change != @entries[i - 1].change }
  // The order of the list is the order in which things happened.
  claim every i in 1..@entries.size { @entries[i - 1].date <= @entries[i].date }

// Reading checks the claims above, so a file that was edited by hand can't break them either.
pub History is Json

pub type Refusal =
  | not_aboard(since: Date?)
  | already_aboard(since: Date?)
  | precedes(Entry)
  | follows(Entry)

pub Refusal is Shown {
  fn text(self) -> LogLine {
    match self {
      :not_aboard(some(date)) =>
        "It was removed on {date}, and can't be removed again until it's reinstalled."
      :not_aboard(none) => "It wasn't aboard at the last weighing, and hasn't been installed since."
      :already_aboard(some(date)) => "It was installed on {date}, and hasn't been removed since."
      :already_aboard(none) => "It was aboard at the last weighing, and hasn't been removed since."
      :precedes(other) =>
        "It was {other.change.name} on {other.date}, and this entry can't be earlier than that."
      :follows(other) =>
        "It was {other.change.name} on {other.date}, and this entry can't be later than that."
    }
  }
}

pub fn History.new(was_aboard: Bool) -> History { History { was_aboard, entries: [] } }

// Whether the records have the item aboard today.
pub fn History.is_aboard(self) -> Bool {
  // Each entry turns it the other way.
  claim result == (@was_aboard == (@entries.size % 2 == 0))

  prove every i in 0..@entries.size {
    (@entries[i].change == :removed) == (@was_aboard == (i % 2 == 0))
  }

  if @entries.last() is some(latest) { latest.change == :installed } else { @was_aboard }
}

// An entry can only go at the end. Anywhere else, it would stand beside another of its own kind.
pub fn History.add(edit self, entry: Entry) {
  spec is_possible = (entry.change == :removed) == old @is_aboard()
  spec is_latest = if (old @entries).last() is some(latest) { latest.date <= entry.date }

  claim succeeds == (is_possible and is_latest)
  claim @entries == if succeeds { old @entries + [entry] } else { old @entries }
  claim @was_aboard == old @was_aboard

  if @entries.last() is some(latest) and entry.date < latest.date { fail Refusal.precedes(latest) }

  since = @entries.last()?.date
  match entry.change {
    :removed => if not @is_aboard() { fail Refusal.not_aboard(since) }
    :installed => if @is_aboard() { fail Refusal.already_aboard(since) }
  }

  @entries.push(entry)
}

// Changes an entry's date and reference. It has to stay between its neighbors.
pub fn History.amend(edit self, index: Size, date: Date, reference: Str) {
  require index < @entries.size
  claim @was_aboard == old @was_aboard and @entries.size == old @entries.size
  claim every i, before in old @entries {
    @entries[i]
      == if succeeds and i == index { Entry { ..before, date, reference } } else { before }
  }

  if index > 0 and date < @entries[index - 1].date { fail Refusal.precedes(@entries[index - 1]) }
  if @entries.get(index + 1) is some(next) and next.date < date { fail Refusal.follows(next) }
  @entries[index] = Entry { date, change: @entries[index].change, reference }
}

// No other entry can be deleted, since its two neighbors would then be of one kind.
pub fn History.delete_latest(edit self) { @entries.pop() }

pub proof fn is_never_removed_twice(history: History, first: Size, second: Size) {
  require first < second < history.entries.size
  require history.entries[first].change == :removed and history.entries[second].change == :removed
  claim any between in first + 1..second { history.entries[between].change == :installed }

  // The reinstallation is the very next entry.
  prove history.entries[first + 1].change == :installed
}
