// Reads out a simulated sea on real threads, and replays it on one, for a script to compare.

import cores
import readout { Account, BlindSpan, Event, Hit, Position, Readout, Setup, Share }
import readout/simulator { Sea, Source }

type Output { events: List<Event> = [], reports: List<BlindSpan> = [] }

fn Output.add_event(edit self, take event: Event) { @events.push(event) }

fn Output.add_report(edit self, report: BlindSpan) { @reports.push(report) }

fn Output.all(self) -> Output { self }

locked port Delivered = Output { add_event, add_report, all }

// The events are in order, and the reports go sensor by sensor.
pub data Outcome { events: List<Event>, reports: List<BlindSpan>, account: Account }

// Each batch goes sensor by sensor, or is in time order if `is_mixed` is set.
pub fn read_out(setup: Setup, sea: Sea, is_mixed: Bool = false) -> Outcome {
  with Delivered = Output {}, readout.Running = Readout(setup) {
    cores.each(setup.thread_count(), _ => {
      readout.work(
        share => Source(sea, setup.sensors, share),
        (edit source, edit batch) => {
          until = source.read(edit batch)
          if is_mixed { batch.sort_by_int(hit => hit.time) }
          until
        },
        event => Delivered.add_event(event),
        report => Delivered.add_report(report),
      )
    })

    var output = Delivered.all()

    // One builder has to deliver its events in order by itself.
    if setup.builders > 1 { output.events.sort_by(event => event.number) }
    output.reports.sort_by(report => report.sensor)
    Outcome { events: output.events, reports: output.reports, account: readout.account() }
  }
}

// Visits every hit that a sea has, with each sensor's in time order.
pub fn each_hit(sea: Sea, sensors: [Position], visit: fn(Hit)) {
  var source = Source(sea, sensors, Share { reader: 0, first: 0, end: u32(sensors.size) })
  var batch = List<Hit>(), has_more = true
  while has_more {
    batch.clear()
    has_more = source.read(edit batch) is not none
    for hit in batch { visit(hit) }
  }
}
