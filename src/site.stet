// The operator's site file, which has the rates and the devices.
import json { Json }
import settings
import system
import web
import ./devices { Device, DeviceName, Kind, LotName }
import ./rates { Rates }
import ./terms { Terms }

// `addresses` is keyed by the device's name.
pub data Site { terms: Terms, addresses: Map<Text, web.Site> }

data SiteFile { rates: Rates, devices: Listings }
data Listing { name: ListedName, kind: Kind, lots: Lots, url: system.Setting }
type Listings = List<Listing> where not it.is_empty(), "can't be empty"
type Lots = List<LotName> where not it.is_empty(), "can't be empty"

// A name has to fit in its log's file name. Saved books may have longer ones, and still open.
type ListedName = DeviceName where it.size <= 200, "can't be over 200 characters"

SiteFile is Json

// Call this inside `settings.load`, which lets the program reach the hosts that the file names.
pub fn read(path: Path) -> Site {
  file = settings.read_json<SiteFile>(path)
  var devices = List<Device>(), addresses = Map<Text, web.Site>()
  for listing in file.devices {
    name = listing.name
    if addresses.has(name) { fail mistake("two devices are named {name}") }

    url = settings.parse_url(listing.url) else fail mistake("{name} has a bad url")
    addresses[name] = web.site(url) catch e { fail mistake("{name} has a bad url: {e}") }
    devices.push(Device { name, kind: listing.kind, lots: listing.lots })
  }

  Site { terms: Terms { rates: file.rates, devices }, addresses }
}

fn mistake(message: Str) -> settings.Invalid {
  settings.invalid("--site", system.unquoted_line(message))
}
