// The hiss of the blades, and a service bell for each delivery.
import browser
import icons { Icon }
import random
import storage
import ./game

// Each delivery rings the next note of a pentatonic scale.
const notes = [659.3, 784.0, 880.0, 1046.5, 1174.7, 1318.5]

data Speaker { context: AudioContext, hiss: GainNode, tone: BiquadFilterNode }

live is_on = storage.slot("sound", true)
live served_count = game.lap.run.deliveries().size

// A take-back can lower the count, and that rings no bell.
var rung_count = 0

// A browser allows sound only after a click or a key press, so this is made as the first run
// starts.
var speaker: Speaker? = none

pub view SoundButton() {
  <button
    class="ghost icon"
    aria-label="Sound"
    aria-pressed={@is_on.value}
    on.click={@is_on.set(not @is_on.value)}
  >
    <Icon name={if @is_on.value { icons.volume_2 } else { icons.volume_x }}/>
  </button>
}

task follow_blades {
  run while @is_on.value and game.phase == :skating

  if @speaker is none and window.supports("AudioContext") { @speaker = new_speaker() }
  output = @speaker else return
  await output.context.resume() catch _ { return }
  loop {
    _ = await Window.next_frame()
    (waiter, now) = (game.lap.skater, output.context.current_time)
    loudness = waiter.speed() * 0.0006 + waiter.skid_speed * 0.003 + waiter.impact_speed * 0.02
    is_dull = waiter.is_wet or waiter.impact_speed > 3.0
    output.tone.frequency.set_target_at_time(if is_dull { 600.0 } else { 3800.0 }, now, 0.02)

    // The hiss dies away by itself unless another frame keeps it going.
    output.hiss.gain.cancel_scheduled_values(now)
    output.hiss.gain.set_target_at_time(loudness, now, 0.03)
    output.hiss.gain.set_target_at_time(0, now + 0.15, 0.05)
  }
}

task ring_for_delivery {
  restart on @served_count

  if @served_count > @rung_count and notes.get(@served_count - 1) is some(note) {
    ring_bell(note, 0.0)
  }

  @rung_count = @served_count
}

task ring_for_finish {
  run while game.lap.run.time() is not none

  for i, note in notes { ring_bell(note, F64(i) * 0.07) }
}

fn new_speaker() -> Speaker {
  context = AudioContext()
  var rng = random.new(1)
  noise = context.create_buffer(1, 44100, 44100)
  noise.copy_to_channel(Float32Array(List.filled_by(44100, _ => F32(rng.float() * 2.0 - 1.0))), 0)
  source = AudioBufferSourceNode(context, buffer: noise)
  source.loop = true
  tone = BiquadFilterNode(context, type: :bandpass)
  hiss = GainNode(context, gain: 0)
  source.connect(tone)
  tone.connect(hiss)
  hiss.connect(context.destination)
  source.start()
  Speaker { context, hiss, tone }
}

fn ring_bell(frequency: F64, delay: F64) {
  if not @is_on.value { return }
  context = @speaker?.context else return
  start = context.current_time + delay
  bell = OscillatorNode(context, frequency: frequency, type: :triangle)
  volume = GainNode(context)
  volume.gain.set_value_at_time(0.14, start)
  volume.gain.exponential_ramp_to_value_at_time(0.001, start + 1.0)
  bell.connect(volume)
  volume.connect(context.destination)
  bell.start(start)
  bell.stop(start + 1.0)
}
