// The parts of a forecast as replies show them, with ids and times in place of positions.
import json { Json }
import ./forecast { Forecast }
import ./gaps { Gap }
import ./hours { Hour, Span }
import ./routing { Volume }
import ./sources { Origin }

pub data Named is Json { id: Int, name: Text }

pub fn catchment(forecast: Forecast, place: Size) -> Named {
  entry = forecast.network.catchments[place]
  Named { id: entry.id, name: entry.settings.name }
}

// Both ends are included.
pub data Outage is Json { first_hour_ending: Hour, last_hour_ending: Hour }
pub data MissingReadings is Json { catchment: Named, outages: List<Outage> }

pub fn missing_readings(forecast: Forecast, gaps: [Gap]) -> List<MissingReadings> {
  gaps
    .map(gap => MissingReadings {
      catchment: catchment(forecast, gap.place),
      outages: outages(forecast, gap),
    })
    .sorted_by(missing => missing.catchment.id)
}

fn outages(forecast: Forecast, gap: Gap) -> List<Outage> {
  hours.spans(gap.hours).map(span => Outage {
    first_hour_ending: forecast.hour_at(span.from),
    last_hour_ending: forecast.hour_at(span.until - 1),
  })
}

// The water that passes in the hour that begins at `hour`.
pub data Flow is Json { hour: Hour, m3: Volume }

// Where a time in a reply is in the forecast's series.
pub spec fn position(forecast: Forecast, hour: Hour) -> Int { hour.number - forecast.start.number }

// It's what leaves the catchment, and so passes its towns, in each hour from now until `end`.
pub spec fn is_coming_flow(shown: [Flow], forecast: Forecast, place: Int, end: Int) -> Bool {
  forecast.now + shown.size == end <= forecast.river.hours and every at, flow in shown {
    position(forecast, flow.hour) == forecast.now + at
      and flow.m3 == forecast.river.stretches[place].outflow[forecast.now + at]
  }
}

pub fn coming_flow(forecast: Forecast, place: Size, end: Int) -> List<Flow> {
  claim is_coming_flow(result, forecast, place, end)

  flow = forecast.river.stretches[place].outflow[forecast.now..end]
  List.filled_by(flow.size, at => Flow { hour: forecast.hour_at(forecast.now + at), m3: flow[at] })
}

// It's the highest flow of the hours `from..until`, and the first of those that are equal.
pub spec fn Flow.is_peak_of(
  self,
  forecast: Forecast,
  flow: [Volume],
  from: Int,
  until: Int,
) -> Bool {
  at = position(forecast, @hour)
  0 <= from <= at < until <= flow.size
    and @m3 == flow[at]
    and (every hour in from..at { flow[hour] < @m3 })
    and every hour in at..until { flow[hour] <= @m3 }
}

pub fn peak(forecast: Forecast, flow: [Volume], span: Span) -> Flow {
  claim result.is_peak_of(forecast, flow, span.from, span.until)

  at = flow[span.from..span.until].find_min_by(m3 => -m3) else panic("a span has an hour")
  Flow { hour: forecast.hour_at(span.from + at), m3: flow[span.from + at] }
}

// `released_m3` is the part of `m3` that the catchment's dam let out.
pub data Source is Json { catchment: Named, m3: Volume, released_m3: Volume }

// Those that give most come first, and those that give nothing are left out.
pub fn ranked(forecast: Forecast, origins: [Origin]) -> List<Source> {
  claim result.sum(source => source.m3) == origins.sum(origin => origin.m3)
  claim every source in result {
    any origin in origins {
      forecast.network.catchments.get(origin.place) is some(entry)
        and source.catchment.id == entry.id
        and source.m3 == origin.m3
        and source.released_m3 == origin.released
    }
  }

  claim every later, source in result {
    every earlier in result[..later] { earlier.m3 >= source.m3 }
  }

  origins
    .filter(origin => origin.m3 > 0)
    .map(origin => Source {
      catchment: catchment(forecast, origin.place),
      m3: origin.m3,
      released_m3: origin.released,
    })
    .sorted_by(source => (-source.m3, source.catchment.id))
}
