// All that mission control knows: the reports that have reached it, and the commands that it has
// sent. The prediction and the live panels are given this and nothing else.
import ./asteroid { Ground }
import ./probe { Command, Outcome, Probe }
import ./site { Site }
import ./units { Seconds }

// How the probe was at `time`, which counts from its release.
pub data Report { time: Size, probe: Probe }

pub data Transmission { command: Command, arrives_at: Seconds }

pub type Control {
  pub readonly site: Site,
  pub readonly now: Size,
  pub readonly reports: List<Report>,
  // The commands that were sent in each second so far, in order.
  pub readonly sent: List<List<Command>>,
}
  claim @sent.size == @now + 1
  claim @reports.size > 0 and @reports[0].time == 0
  // No report is here before its signal could have arrived.
  claim every report in @reports { report.time + @site.delay <= @now }
  // A command can't be recalled, moved to another second or overtaken.
  claim every method {
    @site == old @site
      and @now >= old @now
      and (every time in 0..old @now { @sent[time] == (old @sent)[time] })
      and begins_with(@sent[old @now], (old @sent)[old @now])
  }

pub spec fn begins_with(commands: [Command], first: [Command]) -> Bool {
  first.size <= commands.size and commands[..first.size] == first
}

// Mission control joins an attempt when the report of the probe's release reaches it.
pub fn Control.new(site: Site, released: Probe) -> Control {
  Control {
    site,
    now: site.delay,
    reports: [Report { time: 0, probe: released }],
    sent: List.filled(site.delay + 1, List<Command>()),
  }
}

pub fn Control.tick(edit self) {
  claim @now == old @now + 1 and @sent[@now].is_empty()

  @now += 1
  @sent.push([])
}

pub fn Control.receive(edit self, report: Report) {
  proved require report.time + @site.delay <= @now

  @reports.push(report)
}

pub fn Control.send(edit self, command: Command) {
  claim @now == old @now and @sent[@now] == (old @sent)[@now] + [command]

  @sent[@now].push(command)
}

pub fn Control.last_report(self) -> Report { @reports[@reports.size - 1] }

// How the attempt ended, once that news has arrived.
pub fn Control.outcome(self) -> Outcome? { @last_report().probe.outcome() }

// What the camera saw, once that news has arrived.
pub fn Control.ground(self) -> Ground? { @last_report().probe.ground }

// Until then, the ground may be either of these.
pub fn Control.smoothest_ground(self) -> Ground { @ground() else :smooth }

pub fn Control.roughest_ground(self) -> Ground { @ground() else :rough }

// The commands, of those sent so far, that reach the probe at `time`.
pub fn Control.arriving(self, time: Seconds) -> List<Command> {
  if @site.delay <= time <= @now + @site.delay { @sent[time - @site.delay] } else { [] }
}

// The commands, of those sent so far, that reach the probe at `time` or later, oldest first.
pub fn Control.arriving_from(self, time: Seconds) -> List<Transmission> {
  var signals = List<Transmission>()
  for arrives_at in time..=@now + @site.delay {
    for command in @arriving(arrives_at) { signals.push(Transmission { command, arrives_at }) }
  }

  signals
}

// The commands whose effect no report has shown yet. Those that arrive after `now` are still in
// flight.
pub fn Control.unconfirmed(self) -> List<Transmission> { @arriving_from(@last_report().time) }

// What mission control knew at the end of an earlier second.
pub fn Control.as_of(self, time: Size) -> Control {
  require @site.delay <= time <= @now

  claim if time == @now { result == self }

  Control {
    site: @site,
    now: time,
    reports: @reports.filter(report => report.time + @site.delay <= time),
    sent: copy @sent[..time + 1],
  }
}

// What mission control would know in the next second, if no report came and it sent nothing.
pub fn Control.a_second_later(self) -> Control {
  claim result.site == @site and result.now == @now + 1 and result.reports == @reports
  claim result.sent[..result.now] == @sent and result.sent[result.now].is_empty()

  var later = copy self
  later.tick()
  later
}
