// Lets work clean up after itself when Ctrl-C, SIGTERM or SIGHUP stops the program.
import sockets { Signals }
import tasks
import unix { SignalKind }

// A signal cancels the work at its next wait, and ends the program once the work has returned or
// failed. With `sockets.until_signal`, a second Ctrl-C would end it before that.
pub fn cancel_at_signal<E>(work: fn() fails E) {
  sockets.receive_signals(heeded_signals(), signals => {
    var received: SignalKind? = none
    tasks.cancel_when_with(edit received, work, (edit lent) => { lent = signals.next() }) catch e {
      end_by(received else signals.next(wait: 0s))
      fail e
    }

    end_by(received else signals.next(wait: 0s))
  })
}

// One that's ignored, as under nohup, has to stay so. Only catching them tells which those are.
fn heeded_signals() -> List<SignalKind> {
  wanted: List<SignalKind> = [:int, :term, :hup]
  :held(level, heeded) = Signals.catch(wanted, mutes: false, ms: 1000) else return wanted
  end_by(Signals.release(level, failed: false))
  heeded
}

fn end_by(received: SignalKind?) {
  signal = received else return
  Signals.exit_with_signal(signal)
  tasks.quit(signal.exit_code())
}
