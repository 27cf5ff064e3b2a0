// All that decides a day's verdicts, apart from its logs. The site file moves on with time, so each
// day keeps its own terms.
import json { Json }
import ./devices { Device, DeviceName, Kind, LotName }
import ./rates { Rates }

pub data Terms { rates: Rates, devices: List<Device> }

pub Terms is Json { is_saved = true }

// A device that was there twice would have its log counted twice.
pub fn names_differ(devices: [Device]) -> Bool {
  every later in 0..devices.size {
    every earlier in 0..later { devices[earlier].name != devices[later].name }
  }
}

// The terms that a run closes its day on, given those of today's site file and any that the day has
// saved. Fails if the site file has an incomplete lot.
pub fn for_run(current: Terms, saved: Terms?) -> Terms {
  require names_differ(current.devices), names_differ(saved?.devices else [])

  claim if succeeds {
    names_differ(result.devices) and result.awaits_all(current.devices)
  }

  // A lot with no gate or no pay station would have nothing to wait for.
  claim if succeeds {
    every device in current.devices {
      every lot in device.lots { is_complete(lot, result.devices) }
    }
  }

  claim if succeeds { check_lots returned _ }
  claim before check_lots(listed, known) {
    listed == current.devices and known == (saved?.devices else [])
  }

  claim if succeeds {
    if saved is some(earlier) {
      result.rates == earlier.rates
        and result.awaits_all(earlier.devices)
        and result == earlier.for_rerun(current.devices)
    } else {
      result == current
    }
  }

  check_lots(current.devices, saved?.devices else [])
  earlier = saved else return current
  earlier.for_rerun(current.devices)
}

// The terms for a rerun. A later price doesn't apply to this day, and a device that has since been
// removed, moved or listed as another kind may still hold its payments. But so may one that was
// listed wrongly, or left out by mistake.
//
// The listed devices come first, and the others follow in the order that they had. So a device's
// newer name is always ahead of its older ones, which `repeats.count_once` relies on.
pub fn Terms.for_rerun(self, listed: [Device]) -> Terms {
  require names_differ(@devices), names_differ(listed)

  claim result.rates == @rates and names_differ(result.devices)
  claim result.awaits_all(@devices) and result.awaits_all(listed)
  claim result.devices.size >= listed.size
    and every at, device in listed { result.devices[at].name == device.name }

  claim result.devices[listed.size..]
    == @devices.filter(known => not listed.any(device => device.name == known.name))

  claim every device in result.devices {
    @devices.has(device) or any other in listed { other.name == device.name }
  }

  // Names that are listed together are two devices', and no later run can make them one.
  claim every one in result.devices[..listed.size] {
    every other in listed { not one.possible_old_names.has(other.name) }
  }

  claim every earlier in @devices {
    every now in result.devices {
      if now.name == earlier.name {
        every name in now.possible_old_names { earlier.possible_old_names.has(name) }
      }
    }
  }

  removed = @devices.filter(known => not listed.any(device => device.name == known.name))
  unlisted = removed.map(device => device.name)
  still_listed = listed.map(
    device => match @devices.first_where(known => known.name == device.name) {
      some(earlier) => relisted(earlier, device, unlisted)
      none => Device { ..device, possible_old_names: unlisted }
    }
  )

  Terms { rates: @rates, devices: still_listed + removed }
}

// Whether each of these devices is in the terms, with all of its lots and all of its kinds.
pub spec fn Terms.awaits_all(self, devices: [Device]) -> Bool {
  every device in devices {
    any kept in @devices { kept.name == device.name and covers(kept, device) }
  }
}

spec fn covers(wide: Device, narrow: Device) -> Bool {
  (every lot in narrow.lots { wide.lots.has(lot) }) and every kind: Kind {
    if narrow.may_be(kind) { wide.may_be(kind) }
  }
}

fn relisted(earlier: Device, now: Device, unlisted: [DeviceName]) -> Device {
  claim result.name == now.name and covers(result, earlier) and covers(result, now)
  claim every lot in result.lots { earlier.lots.has(lot) or now.lots.has(lot) }
  claim every kind: Kind {
    result.may_be(kind) == (earlier.may_be(kind) or now.may_be(kind))
  }

  claim every name in result.possible_old_names {
    earlier.possible_old_names.has(name) and unlisted.has(name)
  }

  Device {
    ..now,
    lots: earlier.lots + now.lots.filter(lot => not earlier.serves(lot)),
    former_kinds: Kind.all.filter(kind => {
      kind != now.kind and (earlier.may_be(kind) or now.may_be(kind))
    }),
    possible_old_names: earlier.possible_old_names.filter(name => unlisted.has(name)),
  }
}

// The site file's lots that lack some kind of device, each with the kinds that it lacks.
pub data IncompleteLots { lacking: Map<LotName, List<Kind>> }

// Refuses a site file with a misspelled or unfinished lot. `saved` are the devices in the day's
// terms.
pub fn check_lots(listed: [Device], saved: [Device]) {
  claim succeeds == every device in listed {
    every lot in device.lots { is_complete(lot, listed + saved) }
  }

  devices = listed + saved
  var lacking = Map<LotName, List<Kind>>()
  lots = Set.of(listed.flat_map(device => device.lots))
  for lot in lots {
    invariant lacking.is_empty()
      == every done in lots { _rest.has(done) or is_complete(done, devices) }

    kinds = kinds_lacking(lot, devices)
    if not kinds.is_empty() { lacking[lot] = kinds }
  }

  if not lacking.is_empty() { fail IncompleteLots { lacking } }
}

fn kinds_lacking(lot: Str, devices: [Device]) -> List<Kind> {
  claim result.is_empty() == is_complete(lot, devices)

  [Kind.entry_gate, Kind.exit_gate, Kind.pay_station].filter(kind => {
    not devices.any(device => device.may_be(kind) and device.serves(lot))
  })
}

pub spec fn is_complete(lot: Str, devices: [Device]) -> Bool {
  every kind: Kind {
    kind == :validator or any device in devices { device.serves(lot) and device.may_be(kind) }
  }
}
