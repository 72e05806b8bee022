// The descent chart: the reports so far, and the prediction that fans out from the last of them.
import extra/tui { Frame }
import ./control { Control, Report }
import ./forecast { Forecast }
import ./plot { Plot, Window }
import ./probe { Probe }
import ./units { meter }
import ./wording { actual, alarming, commanded, muted, predicted, reported }

const zoomed_tops = [10, 25, 50, 100, 150, 250, 400].map(top => top * meter)

// The window scrolls with the clock, and zooms in as the reports come from lower down.
fn window_for(known: Control) -> Window {
  height = known.last_report().probe.height
  highest = known.site.start_height
  Window {
    from: known.now - 2 * known.site.delay,
    to: known.now + 3 * known.site.delay,
    top: zoomed_tops.first_where(top => height < top - top / 10 and top < highest) else highest,
  }
}

pub fn draw_known(edit frame: Frame, known: Control) {
  window = window_for(known)
  var chart = Plot.new(frame, window) else return
  if known.outcome() is none { mark_forecast(edit chart, Forecast.new(known, window.to)) }
  mark_reports(edit chart, known.reports)

  chart.draw_axes(edit frame)
  chart.draw_line(edit frame, known.now - known.site.delay, "seen", reported)
  chart.draw_line(edit frame, known.now, "now", predicted)
  chart.draw_line(edit frame, known.now + known.site.delay, "arrival", commanded)
  chart.draw_dots(edit frame)
  chart.draw_under(edit frame, alarming, wording.abort_mark)
  for signal in wording.in_drawing_order(known.arriving_from(window.from)) {
    letter = wording.command_key(signal.command)
    chart.draw_on_ground(edit frame, signal.arrives_at, letter, wording.command_badge)
  }
}

// Draws the real track in the same window as `draw_known`, so that the two can be compared.
pub fn draw_real(edit frame: Frame, track: [Probe], known: Control) {
  var chart = Plot.new(frame, window_for(known)) else return
  for time, state in track {
    chart.mark(time, state.height, state.height, if time <= known.now { actual } else { muted })
  }

  chart.draw_axes(edit frame)
  chart.draw_line(edit frame, known.now, "now", actual)
  chart.draw_dots(edit frame)
}

// Joins the reports with straight lines.
fn mark_reports(edit chart: Plot, reports: [Report]) {
  for index in 1..reports.size {
    (from, to) = (reports[index - 1], reports[index])
    rise = to.probe.height - from.probe.height
    for time in from.time..=to.time {
      height = from.probe.height + rise * (time - from.time) / (to.time - from.time)
      chart.mark(time, height, height, reported)
    }
  }
}

// Once the probe may have left, all that's known is that it's no higher than the weakest pull would
// leave it. The band turns red if it may have aborted. It includes the second in which the weakest
// pull touches or aborts, since that may be the first in which any pull aborts.
fn mark_forecast(edit chart: Plot, ahead: Forecast) {
  for offset, estimate in ahead.estimates {
    if estimate.weak.has_retreated() { return }

    low = if estimate.strong.has_left() { 0 } else { estimate.strong.height }
    chart.mark(
      ahead.start + offset,
      low,
      estimate.weak.height,
      if estimate.may_have_aborted() { alarming } else { predicted },
    )

    if estimate.weak.has_left() { return }
  }
}
