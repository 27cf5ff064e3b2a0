// A device together with its log. What a missing device could change is judged by how it's listed,
// so a log has to be the device's own, whether it comes from a page or from a file.
//
// A device is *unread* until all of its log has come. An unread device is either *awaited*, and
// holds its lots' tickets, or *given up*. Giving it up ends the waiting, but it stays unread, which
// is why a shortfall in its lots is then written off and isn't a debt.
import time
import ./devices { Device, DeviceName, lot_of }
import ./logs { Event, Extent, Log, Number, Origin }

pub type Source {
  pub readonly device: Device,
  pub readonly log: Log,
  pub readonly is_in_doubt: Bool = false,  // The log may be another device's.
  pub readonly is_given_up: Bool = false,  // The office no longer waits for it.

  // An earlier name in the day's terms has this log too.
  pub readonly same_log_as: DeviceName? = none,
}
  claim @log.origin is some(origin) and origin.device == @device.name
  claim every _, event in @log.events { @device.may_record(event.action) }

pub type Misfit = other_origin(Origin) | other_kind(number: Int, device: Device)

pub Misfit is Shown {
  fn text(self) -> Text {
    match self {
      :other_origin(origin) => "it's the log of {origin.device} for {origin.day}"
      :other_kind(number, device) => "event {number} is no {device.kind.records.name}"
    }
  }
}

// `saved` is what earlier runs have read.
pub fn Source.new(device: Device, day: time.Date, take saved: Log = Log()) -> Source {
  claim succeeds
    == ((old saved.origin is none or old saved.origin == Origin { device: device.name, day })
      and every _, event in old saved.events { device.may_record(event.action) })

  claim if succeeds {
    result.device == device
      and result.log.origin?.day == day
      and result.log.extent == old saved.extent
      and identical(result.log.events, old saved.events)
  }

  origin = Origin { device: device.name, day }
  if saved.origin is some(other) and other != origin { fail Misfit.other_origin(other) }
  for _, event in saved.events { check_kind(device, event) }
  Source { device, log: saved.with_origin(origin) }
}

// Takes in a page, or refuses all of it.
pub fn Source.add(edit self, extent: Extent, page: [Event]) {
  claim if fails { identical(self, old self) }
  claim @device == old @device and @is_given_up == old @is_given_up
  claim every number, event in old @log.events { @log.events.get(number) == event }
  claim if succeeds {
    every event in page { @log.events.get(event.number) == event }
  }

  claim if succeeds { @log.extent == extent }
  claim succeeds
    == ((old @log).fits(extent, page) and every event in page { @device.may_record(event.action) })

  for event in page { check_kind(@device, event) }
  @log.add(extent, page)
}

// Whether nothing more can come from this device. A whole log isn't enough, if it may be another's.
pub fn Source.is_read(self) -> Bool {
  claim result == (@log.is_read() and not @is_in_doubt)

  not @is_in_doubt and @log.is_read()
}

pub fn Source.is_awaited(self) -> Bool { not @is_given_up and not @is_read() }

// The lots that it's listed for, and any other whose ticket it has logged. It may hold more of
// those, whatever the site file says.
pub fn Source.lots_taken(self) -> Set<Text> {
  claim every lot: Text { result.has(lot) == takes_tickets_of(self, lot) }

  var lots = Set<Text>()
  lots.extend(@device.lots)
  for _, event in @log.events { lots.add(lot_of(event.ticket)) }
  lots
}

pub spec fn takes_tickets_of(source: Source, lot: Str) -> Bool {
  source.device.serves(lot) or any _, event in source.log.events { lot_of(event.ticket) == lot }
}

pub fn Source.with_given_up(take self, is_given_up: Bool) -> Source {
  Source { ..self, is_given_up }
}

pub fn Source.move_past(edit self, page: Number) { @log.move_past(page) }
pub fn Source.doubt(edit self) { @is_in_doubt = true }
pub fn Source.note_same_log(edit self, take name: DeviceName) { @same_log_as = name }
pub fn Source.forget(edit self, other: Log) { @log.forget(other) }
pub fn Source.retire(edit self) { @log.retire() }

fn check_kind(device: Device, event: Event) {
  if not device.may_record(event.action) { fail Misfit.other_kind(event.number, device) }
}
