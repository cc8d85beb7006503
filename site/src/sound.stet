// The sound of a clap, which is a short burst of filtered noise.
import browser
import shading { random }

const clap_samples = 6000

// A browser allows sound only after a click or a key press, so this is made for the first clap.
var audio: AudioContext? = none

pub fn clap() {
  if @audio is none and window.supports("AudioContext") { @audio = AudioContext() }
  context = @audio else return

  noise = List.filled_by(clap_samples, at => (random(at) - 0.5) * (F32(at) / -900).exp())
  buffer = context.create_buffer(1, clap_samples, 44100)
  buffer.copy_to_channel(noise, 0)
  source = AudioBufferSourceNode(context, buffer: buffer)
  hands = BiquadFilterNode(context, type: :bandpass, frequency: 1300)
  source.connect(hands)
  hands.connect(context.destination)
  source.start()
}
