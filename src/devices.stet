// The gates, pay stations and validators, and the tickets that they see.
import json { Json }

// A device's name is also a file's name, so it's kept to what means the same on every disk.
pub type DeviceName = Text
  where not it.is_empty() and it.bytes.all(byte => byte is 'a'..='z' | '0'..='9' | '-' | '_'),
    "must be lower-case letters, digits, - and _"

pub type LotName = Text where not it.is_empty() and not it.has('-'), "can't be blank or have a -"

pub type Action = entry | exit | payment | validation

pub table Kind | records: Action {
  entry_gate   | :entry
  exit_gate    | :exit
  pay_station  | :payment
  validator    | :validation
}

pub data Device {
  name: DeviceName,
  kind: Kind,
  lots: List<LotName>,  // The lots whose tickets it accepts.

  // The other kinds that the day's earlier runs listed it as. There's no telling which listing was
  // right, so it may be any.
  former_kinds: List<Kind> = [],

  // The day's earlier names that have never been in the site file together with this one.
  possible_old_names: List<DeviceName> = [],
}

pub Device is Json

pub fn Device.serves(self, lot: Str) -> Bool { @lots.any(listed => listed == lot) }

pub fn Device.may_be(self, kind: Kind) -> Bool { @kind == kind or @former_kinds.has(kind) }

pub fn Device.may_record(self, action: Action) -> Bool {
  @kind.records == action or @former_kinds.any(kind => kind.records == action)
}

// Whether these may be one device, before and after a rename. Names that were ever listed together
// are two devices'.
pub fn Device.may_be_renamed(self, other: Device) -> Bool {
  @possible_old_names.has(other.name) or other.possible_old_names.has(@name)
}

pub spec fn Device.only_validates(self) -> Bool {
  @kind == :validator and every kind in @former_kinds { kind == :validator }
}

// A ticket such as north-1042 begins with the name of its lot.
pub fn lot_of(ticket: Str) -> Str {
  claim not result.has('-') and ticket.starts_with(result)
  claim ticket.size == result.size or ticket[result.size] == '-'

  ticket.cut('-').0
}

expect lot_of("north-10-42") == "north"
