// A setting that changes on given dates. Changing it from some date leaves earlier days as they
// were, so that what has been built or promised for them still makes sense.
import json { Json }
import time { Date }

pub data Change<T> { from: Date, value: T }

// `first` holds until the first of `changes`, which are in order of date.
pub data Timeline<T> { first: T, changes: List<Change<T>> = [] }

pub Change<T: Json> is Json
pub Timeline<T: Json> is Json

pub fn Timeline.on<T: Owned + Copy>(self, date: Date) -> T {
  claim if every change in @changes { change.from > date } { identical(result, @first) }
  claim every i, change in @changes {
    if change.from <= date and every later in @changes[i + 1..] { later.from > date } {
      identical(result, change.value)
    }
  }

  @changes.last_where(change => change.from <= date)?.value else @first
}

// Gives `value` to `from` and to every later date.
pub fn Timeline.set_from<T: Owned + Copy + Equal>(edit self, from: Date, value: T) {
  claim every date: Date {
    @on(date) == if date < from { (old self).on(date) } else { value }
  }

  claim every date: Date {
    if date < from { identical(@through(date), (old self).through(date)) }
  } by {
    drops_only_later(old @changes, from, date)
  }

  @changes.retain(change => change.from < from)
  prove every date: Date {
    if date < from { @on(date) == (old self).on(date) }
  }

  prove every date: Date {
    if date >= from { @on(date) == @on(from) }
  }

  if @on(from) != value { @changes.push(Change { from, value }) }
}

proof fn drops_only_later<T: Owned + Copy>(changes: [Change<T>], from: Date, date: Date) {
  require date < from
  claim identical(
    changes.filter(change => change.from < from).filter(change => change.from <= date),
    changes.filter(change => change.from <= date),
  )

  if changes.size > 0 { drops_only_later(changes[..changes.size - 1], from, date) }
}

// The value on `date`, and the changes that are still to come.
pub fn Timeline.since<T: Owned + Copy>(self, date: Date) -> Timeline<T> {
  Timeline { first: @on(date), changes: @changes.filter(change => change.from > date) }
}

// The values up to and including `date`, without the changes that come after it.
pub fn Timeline.through<T: Owned + Copy>(self, date: Date) -> Timeline<T> {
  claim every day: Date {
    if day <= date { identical(result.on(day), @on(day)) }
  }

  Timeline { first: @first, changes: @changes.filter(change => change.from <= date) }
}

// The value that holds once every change has happened.
pub fn Timeline.latest<T: Owned + Copy>(self) -> T { @changes.last()?.value else @first }
