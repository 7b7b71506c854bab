// The page's one way to make a sound. It's a port so that tests can listen in.
import browser
import ./signal { sample_rate }

pub port Speaker {
  // Replaces whatever is playing. Returns false if this browser can't make sound.
  play(samples: [F32]) -> Bool
  stop()

  // How much of the latest sound has reached the ear.
  seconds_played() -> F64
}

pub data WebAudio {}

// A browser allows sound only after a click or a key press, so this is made for the first sound.
var audio: AudioContext? = none
var source: AudioBufferSourceNode? = none
var started_at = 0.0

pub WebAudio is Speaker {
  fn play(self, samples: [F32]) -> Bool { start_source(samples) }
  fn stop(self) { stop_source() }
  fn seconds_played(self) -> F64 { seconds_since_start() }
}

fn start_source(samples: [F32]) -> Bool {
  if @audio is none and window.supports("AudioContext") { @audio = AudioContext() }
  context = @audio else return false
  wake(context)
  stop_source()

  // A mark at the song's end has nothing to play, and Web Audio refuses an empty buffer.
  if samples.is_empty() { return true }
  buffer = context.create_buffer(1, samples.size, sample_rate)
  buffer.copy_to_channel(Float32Array(samples), 0)
  node = AudioBufferSourceNode(context, buffer: buffer)
  @started_at = context.current_time + 0.1
  node.connect(fade_out(context, @started_at + buffer.duration))
  node.start(@started_at)
  @source = node
  true
}

// A take may end in the middle of a note, which would click without this.
fn fade_out(context: AudioContext, end: F64) -> GainNode {
  volume = GainNode(context)
  volume.gain.set_value_at_time(1, end - 0.05)
  volume.gain.linear_ramp_to_value_at_time(0, end)
  volume.connect(context.destination)
  volume
}

fn seconds_since_start() -> F64 {
  context = @audio else return 0.0
  max(0.0, context.current_time - device_delay(context) - @started_at)
}

// Wireless headphones can be half a beat behind the context's clock. Not every browser says so.
fn device_delay(context: AudioContext) -> F64 {
  base = if context.supports("baseLatency") { context.base_latency } else { 0.0 }
  output = if context.supports("outputLatency") { context.output_latency } else { 0.0 }
  base + output
}

fn stop_source() {
  if @source is some(node) { node.stop() }
  @source = none
}

// A phone suspends the page's audio for a call, or when its screen is locked.
action wake(context: AudioContext) {
  restart if running

  await context.resume()
}
