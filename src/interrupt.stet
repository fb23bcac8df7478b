// Whether the user has asked the run to stop. The run asks between steps, and isn't canceled, so a
// save is never cut short.
import sockets { SignalQueue }
import unix { SignalKind }

pub type Interrupt { queue: read SignalQueue, received: SignalKind? = none }

pub fn Interrupt.has_come(edit self) -> Bool {
  if @received is none { @received = @queue.next(wait: 0s) }
  @received is not none
}

// If a signal comes, the program ends by it once `work` has returned, as shells expect.
pub fn watch<R: Owned>(work: fn(edit Interrupt) -> R) -> R {
  sockets.receive_signals([:int, :term, :hup], queue => {
    var interrupt = Interrupt { queue }
    result = work(edit interrupt)
    if interrupt.received is some(signal) { Signals.exit_with_signal(signal) }
    result
  })
}
