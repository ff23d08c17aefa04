// Plays sounds through Web Audio. It's behind a port, so that tests can listen in its place.
import browser
import ./mix { Cue }
import ./schedule { Schedule }
import ./sounds { Sound }
import ./synth { sample_rate }

// This leaves room for the peaks that get past the limiter when several drips land together.
const full_volume = 0.75

pub port Speaker {
  // Call this from a click or a key, which is the only time that some browsers will start sound.
  wake()
  play(cue: Cue)
  set_rain(gain: F64)
  set_muted(is_muted: Bool)
}

pub data WebSpeaker {}

pub WebSpeaker is Speaker {
  fn wake(self) { resume() }
  fn play(self, cue: Cue) { play_cue(cue) }
  fn set_rain(self, gain: F64) { fade_rain(gain) }
  fn set_muted(self, is_muted: Bool) {
    fade_output(if is_muted { 0.0 } else { full_volume })
  }
}

data Graph { context: AudioContext, room: GainNode, rain: GainNode, output: GainNode }

var graph: Graph? = none
var buffers = Map<Sound, AudioBuffer>()
var timing = Schedule()

// A browser allows sound only after a click or a key, so the graph is built when it's first needed.
fn ready_graph() -> Graph? {
  if @graph is none and window.supports("AudioContext") { @graph = build_graph() }
  @graph
}

action resume() {
  overlap if running

  audio = ready_graph() else return

  // If the browser refuses, the night can still be played with its sounds shown.
  await audio.context.resume() catch _ {}
}

fn build_graph() -> Graph {
  context = AudioContext(sample_rate: sample_rate)
  output = GainNode(context, gain: full_volume)
  limiter = DynamicsCompressorNode(context, threshold: -14, ratio: 12)
  limiter.connect(output).connect(context.destination)

  room = GainNode(context)
  room.connect(limiter)
  echo = ConvolverNode(context, buffer: buffer_of([sounds.echo(1), sounds.echo(2)]))
  room.connect(echo).connect(GainNode(context, gain: 0.35)).connect(limiter)

  rain = GainNode(context, gain: 0)
  patter = AudioBufferSourceNode(
    context,
    buffer: buffer_of([sounds.rain(3), sounds.rain(4)]),
    loop_value: true,
    loop_end: sounds.rain_seconds,
  )
  patter.connect(rain).connect(limiter)
  patter.start()
  Graph { context, room, rain, output }
}

fn buffer_of(channels: [List<F32>]) -> AudioBuffer {
  buffer = AudioBuffer(
    length: channels[0].size,
    number_of_channels: channels.size,
    sample_rate: sample_rate,
  )
  for index, samples in channels { buffer.copy_to_channel(samples, index) }
  buffer
}

fn buffer_for(sound: Sound) -> AudioBuffer {
  if not @buffers.has(sound) { @buffers[sound] = buffer_of([sound.samples()]) }
  @buffers[sound]
}

fn play_cue(cue: Cue) {
  audio = ready_graph() else return

  // While the audio clock is stopped, sounds would pile up, and then all play at once.
  if audio.context.state != :running { return }
  buffer = buffer_for(cue.sound)
  source = AudioBufferSourceNode(audio.context, buffer: buffer, detune: cue.cents)
  volume = GainNode(audio.context, gain: cue.gain)
  source.connect(volume).connect(StereoPannerNode(audio.context, pan: cue.pan)).connect(audio.room)
  source.start(@timing.start_time(cue.at_ms, audio.context.current_time))
}

fn fade_rain(gain: F64) {
  if @graph is none and gain == 0.0 { return }
  audio = ready_graph() else return
  audio.rain.gain.set_target_at_time(gain, audio.context.current_time, 0.5)
}

fn fade_output(gain: F64) {
  audio = ready_graph() else return
  audio.output.gain.set_target_at_time(gain, audio.context.current_time, 0.02)
}
