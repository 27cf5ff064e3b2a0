// Finds a log that has been read under two names, as a renamed device's is. A page says nothing
// else of who sent it, so such a log is known by its events.
import ./devices { Device, Kind }
import ./logs { Event, Log }
import ./sources { Source }

// How two names' logs are related. Unless they're separate, a number that's in both counts once.
//
// - separate: nothing shows that they're one log.
// - renamed: a device's old name and its new one have an identical event, and no conflict.
// - conflicting: they have an identical event, but also two versions of some number.
// - duplicated: names that were listed together, and so are two devices', have the same log.
//
// In the last two, one of the logs is wrong or a device is still unread, and there's no telling
// which.
table Relation | is_same_log: Bool | casts_doubt: Bool {
  separate     | false             | false
  renamed      | true              | false
  conflicting  | false             | true
  duplicated   | true              | true
}

// Two devices' logs have to be alike in every way to be taken for one. Where there may have been a
// rename, a wrong guess would count events twice, so one identical event is enough.
fn relation(source: Source, other: Source) -> Relation {
  claim result
    == if not share_an_event(source.log, other.log) {
      Relation.separate
    } else if source.device.may_be_renamed(other.device) {
      if conflict(source.log, other.log) { Relation.conflicting } else { Relation.renamed }
    } else {
      if are_alike(source.log, other.log) { Relation.duplicated } else { Relation.separate }
    }

  // This spares most of the searching once many devices have been renamed.
  if not Kind.all.any(kind => source.device.may_be(kind) and other.device.may_be(kind)) {
    return :separate
  }

  if source.device.may_be_renamed(other.device) {
    if not has_identical_event(source.log, other.log) { return :separate }
    return if has_conflict(source.log, other.log) { :conflicting } else { :renamed }
  }

  is_duplicated = source.log.extent?.total_events == other.log.extent?.total_events
    and not has_conflict(source.log, other.log)
    and has_identical_event(source.log, other.log)
  if is_duplicated { :duplicated } else { :separate }
}

fn has_identical_event(log: Log, other: Log) -> Bool {
  claim result == share_an_event(log, other)

  any number, event in log.events { other.events.get(number) == event }
}

fn has_conflict(log: Log, other: Log) -> Bool {
  claim result == conflict(log, other)

  any number, event in log.events { (other.events.get(number) else event) != event }
}

spec fn share_an_event(log: Log, other: Log) -> Bool {
  any n: Int {
    log.events.has(n) and other.events.has(n) and log.events[n] == other.events[n]
  }
}

// Whether some number has a different event in each log.
spec fn conflict(log: Log, other: Log) -> Bool {
  any n: Int {
    log.events.has(n) and other.events.has(n) and log.events[n] != other.events[n]
  }
}

spec fn are_alike(log: Log, other: Log) -> Bool {
  log.extent?.total_events == other.extent?.total_events and not conflict(log, other)
}

spec fn are_related(source: Source, other: Source) -> Bool { relation(source, other) != :separate }

// Leaves each repeated number in only the first log that has it. The sources have to be in the
// order of `Terms.for_rerun`, which has a device's newer name first. `listed` is today's site file.
pub fn count_once(take sources: List<Source>, listed: [Device]) -> List<Source> {
  claim result.size == old sources.size
  claim every at in 0..result.size {
    is_trimmed(result[at], (old sources)[at], (old sources)[..at], listed)
  }

  claim every at in 0..result.size {
    result[at].is_in_doubt
      == ((old sources)[at].is_in_doubt or is_doubtful((old sources)[at], old sources))
  }

  in_doubt = sources.map(source => is_doubtful(source, sources))
  for at in reverse 0..sources.size {
    // It goes from the last, so that each is compared with logs that are still whole.
    invariant every before in 0..at { identical(sources[before], (old sources)[before]) }

    invariant every done in at..sources.size {
      sources[done].is_in_doubt == ((old sources)[done].is_in_doubt or in_doubt[done])
    }

    trim(edit sources[at], sources[..at], listed, in_doubt[at])
  }

  sources
}

// Whether this log may be another device's.
fn is_doubtful(source: Source, sources: [Source]) -> Bool {
  sources.any(other => {
    other.device.name != source.device.name and relation(source, other).casts_doubt
  })
}

fn trim(edit source: Source, earlier: [Source], listed: [Device], is_in_doubt: Bool) {
  claim is_trimmed(source, old source, earlier, listed)
  claim source.is_in_doubt == (old source.is_in_doubt or is_in_doubt)

  originals = earlier.filter(other => relation(source, other) != :separate)
  if originals.first_where(other => relation(source, other).is_same_log) is some(first) {
    source.note_same_log(first.device.name)
  }

  if is_in_doubt { source.doubt() }
  if originals.any(other => is_superseded(source, other, listed)) {
    source.retire()
    return
  }

  // These gaps hold its lots, until all of its log has been read under the other name.
  for at, other in originals {
    invariant source.device == old source.device and source.log.extent == old source.log.extent
    invariant every number: Int {
      is_gone = any done in originals[..at] { done.log.events.has(number) }
      source.log.events.get(number)
        == if is_gone { none } else { (old source).log.events.get(number) }
    }

    source.forget(other.log)
  }
}

// Whether `source` is a name that's no longer used, for a device that has been read as `other`.
fn is_superseded(source: Source, other: Source, listed: [Device]) -> Bool {
  not listed.any(device => device.name == source.device.name)
    and other.log.is_read()
    and other.log.extent?.total_events == source.log.extent?.total_events
}

// `kept` has just those numbers of `whole` that no earlier, related log has.
spec fn is_trimmed(kept: Source, whole: Source, earlier: [Source], listed: [Device]) -> Bool {
  kept.device == whole.device
    and kept.is_given_up == whole.is_given_up
    and (every number: Int {
      is_earlier = any other in earlier {
        are_related(whole, other) and other.log.events.has(number)
      }

      kept.log.events.get(number) == if is_earlier { none } else { whole.log.events.get(number) }
    })
    and kept.log.is_read()
      == if any other in earlier { are_related(whole, other) } {
        any other in earlier {
          are_related(whole, other) and is_superseded(whole, other, listed)
        }
      } else {
        whole.log.is_read()
      }
}

// No event is lost, unless a newer name has another version of it. And none of a log that was read
// under two names is counted under both.
pub proof fn each_event_counts_once(
  sources: List<Source>,
  listed: [Device],
  at: Int,
  event: Event,
) {
  require 0 <= at < sources.size and sources[at].log.events.get(event.number) == event

  spec counted = count_once(sources, listed)
  claim (any kept in counted { kept.log.events.get(event.number) == event })
    or any older in 0..sources.size {
      any newer in sources[..older] { is_replaced(event, sources[older], newer) }
    }

  claim every earlier in 0..at {
    if are_related(sources[at], sources[earlier]) {
      not (counted[earlier].log.events.has(event.number)
        and counted[at].log.events.has(event.number))
    }
  }

  // The first log that has an event keeps it.
  if sources.find_where(source => source.log.events.get(event.number) == event) is some(first) {
    prove every other in sources[..first] { other.log.events.get(event.number) != event }
    prove every other in sources[..first] {
      if are_related(sources[first], other) and other.log.events.has(event.number) {
        is_replaced(event, sources[first], other)
      }
    }

    prove is_trimmed(counted[first], sources[first], sources[..first], listed)
    prove counted[first].log.events.get(event.number) == event
      or any newer in sources[..first] { is_replaced(event, sources[first], newer) }
  }
}

spec fn is_replaced(event: Event, older: Source, newer: Source) -> Bool {
  older.device.may_be_renamed(newer.device)
    and share_an_event(older.log, newer.log)
    and older.log.events.get(event.number) == event
    and newer.log.events.get(event.number) is some(version)
    and version != event
}

// A device whose log can be told from every other device's keeps all of it, and isn't waited for
// once it's read.
pub proof fn own_log_counts_in_full(sources: List<Source>, listed: [Device], at: Int) {
  require 0 <= at < sources.size
  require every other_at, other in sources {
    other_at == at
      or not share_an_event(sources[at].log, other.log)
      or (not sources[at].device.may_be_renamed(other.device)
        and not are_alike(sources[at].log, other.log))
  }

  spec counted = count_once(sources, listed)
  claim every n: Int {
    counted[at].log.events.get(n) == sources[at].log.events.get(n)
  }

  claim counted[at].is_read() == sources[at].is_read()
}

// One log never stands for two devices.
pub proof fn duplicated_is_unread(sources: List<Source>, listed: [Device], one: Int, other: Int) {
  require 0 <= one < other < sources.size and are_related(sources[one], sources[other])
  require sources[one].device.name != sources[other].device.name
  require not sources[one].device.possible_old_names.has(sources[other].device.name)
  require not sources[other].device.possible_old_names.has(sources[one].device.name)

  spec counted = count_once(sources, listed)
  claim not counted[one].is_read() and not counted[other].is_read()
}

// Only a name that has left the site file can be taken as read on the word of another log.
pub proof fn listed_is_still_awaited(sources: List<Source>, listed: [Device], at: Int) {
  require 0 <= at < sources.size and not sources[at].log.is_read()

  claim if count_once(sources, listed)[at].log.is_read() {
    (every device in listed { device.name != sources[at].device.name })
      and any other in sources { other.log.is_read() and are_related(sources[at], other) }
  }
}

// Once an identical event has been read under a device's old and new names, no number counts under
// both, and the old name's version never stands in for the new one's. If they differ on any number,
// neither is read.
pub proof fn renamed_counts_once(
  sources: List<Source>,
  listed: [Device],
  newer: Int,
  older: Int,
  event: Event,
) {
  require 0 <= newer < older < sources.size
  require sources[newer].device.name != sources[older].device.name
  require sources[newer].device.possible_old_names.has(sources[older].device.name)
    or sources[older].device.possible_old_names.has(sources[newer].device.name)
  require sources[newer].log.events.get(event.number) == event
  require sources[older].log.events.get(event.number) == event

  spec counted = count_once(sources, listed)
  claim every n: Int {
    if counted[newer].log.events.has(n) or sources[newer].log.events.has(n) {
      not counted[older].log.events.has(n)
    }
  }

  claim every n, version in sources[newer].log.events {
    if sources[older].log.events.get(n) is some(other) and other != version {
      not counted[newer].is_read() and not counted[older].is_read()
    }
  }
}
