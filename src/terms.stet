// All that decides a day's verdicts, apart from its logs. The site file moves on with time, so each
// day keeps its own terms.
import json { Json }
import ./devices { Device }
import ./rates { Rates }

pub data Terms { rates: Rates, devices: List<Device> }

pub Terms is Json { is_saved = true }

// The terms for a rerun. A later price doesn't apply to this day, and a device that has since been
// removed or moved may still hold its payments. But so may one that was left out by mistake.
pub fn Terms.for_rerun(self, listed: [Device]) -> Terms {
  still_listed = listed.map(device => {
    earlier = @devices.first_where(known => known.name == device.name) else return copy device
    Device { ..device, lots: earlier.lots + device.lots.filter(lot => not earlier.serves(lot)) }
  })

  removed = @devices.filter(known => not listed.any(device => device.name == known.name))
  Terms { rates: @rates, devices: still_listed + removed }
}
