// The contents of given_up.json, which says what a day's write-offs rest on. It's saved apart from
// the day's terms, since those may be removed.
import json { Json }
import ./devices { LotName, lot_of }
import ./sources { Source }
import ./verdicts { Verdict }

// For the name of each device that's given up and unread, those of its lots that have a write-off.
pub data GivenUp { lots: Map<Text, List<LotName>> = Map() }

pub GivenUp is Json { is_saved = true }

// This takes just the lots that a device is listed for, and not all of `Source.lots_taken`. The
// others are known from its log, which outlasts terms.json, so they needn't be listed again.
pub fn GivenUp.new(sources: [Source], day: Map<Text, Verdict>) -> GivenUp {
  var written_off = Set<Text>()
  for ticket, verdict in day {
    :settled(lines) = verdict else continue
    if lines.any(line => line.status() == :written_off) { written_off.add(lot_of(ticket)) }
  }

  unread = sources.filter(source => source.is_given_up and not source.is_read())
  lots: Map<Text, List<LotName>> = Map.of(unread, source => {
    (source.device.name, source.device.lots.filter(lot => written_off.has(lot)))
  })

  GivenUp { lots }
}
