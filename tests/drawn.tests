// Turns drawn values into options, pipelines and plans of crashes. Each test chooses its own
// ranges.

import barriers { Options, Pipeline, Routing, Source, Stage, Stream }

pub type UpTo<most> = Int where 1 <= it <= most
pub type Millis<most> = Int where 0 <= it <= most

// A limit of none is no limit.
pub fn limit_of(millis: Int?) -> Duration { millis.map(Duration.from_ms) else forever }

pub data Settings<most, most_millis> {
  interval: UpTo<most>?,
  alignment_limit: Millis<most_millis>?,
  channel_capacity: UpTo<most>?,
  batch_size: UpTo<most>,
  max_threads: UpTo<most>?,
}

// The interval is that many ticks. Any count that's none, and each option that isn't drawn, is
// taken from `otherwise`.
pub fn Settings.options(self, tick: Duration, otherwise: Options) -> Options {
  Options {
    ..otherwise,
    interval: @interval.map(count => count * tick) else otherwise.interval,
    alignment_limit: limit_of(@alignment_limit),
    channel_capacity: @channel_capacity else otherwise.channel_capacity,
    batch_size: @batch_size,
    max_threads: @max_threads else otherwise.max_threads,
  }
}

// A stage reads the streams that are this far back, which may be the same one. One that's too far
// back is the first.
pub type Back = (UpTo<3>, UpTo<3>)

pub data Shape { back: Back, copies: UpTo<3> }

// A pipeline that's being drawn. Its streams are known by their places, in the order they were
// added.
pub data Sketch<In: Source, S: Stage> { pipeline: Pipeline<In, S>, streams: List<Stream> }

// Returns a sketch that has just these sources.
pub fn Sketch.new(take sources: List<In>) -> Sketch<In, S> {
  var pipeline = Pipeline<In, S>.new(), streams = List<Stream>()
  for source in take sources {
    streams.push(pipeline.add_source("source {streams.size}", source))
  }

  Sketch { pipeline, streams }
}

// Returns the places of the streams that the stage reads.
pub fn Sketch.add_stage(
  edit self,
  name: Str,
  shape: Shape,
  initial: S,
  routing: Routing<S.Event> = :evenly,
) -> ignorable List<Int> {
  places = Set.of([shape.back.0, shape.back.1].map(far => max(@streams.size - far, 0))).keys()
  inputs = places.map(place => @streams[place])
  @streams.push(@pipeline.add_stage(name, inputs, initial, shape.copies, routing))
  places
}

// Returns the numbers of the calls that crash, given how many calls each comes after the last.
pub fn calls_after<most>(gaps: [UpTo<most>]) -> List<Int> {
  List.filled_by(gaps.size, at => gaps[..at + 1].sum(Int))
}
