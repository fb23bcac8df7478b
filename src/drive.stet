// The rescue's end of the reader process. Nothing here waits without a limit.
import exec { any_argument }
import net
import tasks
import ./events { Name, Trouble }
import ./protocol { Reply, Request, Source }

type Reader { child: exec.Child, input: net.ConnId, output: net.ConnId, received: List<u8> = [] }

pub type Drive { command: Command, timeout: Duration, reader: Reader? = none }

pub data NoReader { reason: Text }

pub fn Drive.new(source: Path, destination: Path, timeout: Duration) -> Drive {
  command: Command = "/proc/self/exe reader -- {any_argument(source)} {any_argument(destination)}"
  Drive { command, timeout }
}

fn Reader.start(command: Command) -> Reader {
  options = exec.Start {
    input: :pipe,
    output: :pipe,
    error: :discard,    // One that can't be killed mustn't hold the user's pipe open.
    group: :new_group,  // Ctrl-C is for the rescue, which would take a dead reader for a bad read.
    input_permit: exec.any_input(),
  }

  child = match exec.start(command, options) {
    :started(started) => started
    :not_runnable => fail NoReader { reason: "it can't be run" }
    :failed(reason) => fail NoReader { reason: "{reason}" }
  }

  input = Exec.stream(child, :input) else panic("the input is a pipe")
  output = Exec.stream(child, :output) else panic("the output is a pipe")
  Reader { child, input, output }
}

// Starts a reader if there's none.
pub fn Drive.send(edit self, request: Request) {
  reader = @reader.take() else Reader.start(@command)
  sent = tasks.limit_waits(@timeout, () => Net.write(reader.input, protocol.encode(request)))
  if sent is :sent { @reader = reader }
}

// Returns none if no whole reply comes in that time. It's safe to ask again.
fn Drive.receive(edit self, wait: Duration) -> Reply? {
  edit reader = @reader else return stopped()
  tasks.limit_waits(wait, () => reader.next_reply()) catch protocol.Garbled(_) {
    @abandon()
    stopped()
  }
}

fn stopped() -> Reply { :failed(:error("the reader process stopped")) }

fn Reader.next_reply(edit self) -> Reply? {
  loop {
    if protocol.take_message<Reply>(edit @received) is some(reply) { return reply }
    match Net.read(@output, edit @received, 1 << 20) {
      :ok(_) => {}
      :timed_out | :canceled => return none
      :closed | :malformed => fail protocol.Garbled {}
    }
  }
}

// Kills the reader, and doesn't wait for it, since a process that's stuck in the kernel may never
// die. Its pipes go with it, so a late answer can't be taken for the next request's.
fn Drive.abandon(edit self) { @reader = none }

// Like `receive`, but abandons a reader that says nothing for too long. It calls `keep_waiting`
// four times a second meanwhile. Only those waits count, so a rescue that was suspended, or busy
// with a slow destination, doesn't blame the drive.
pub fn Drive.next_reply<E>(edit self, keep_waiting: fn() -> Bool fails E) -> Reply {
  var left = @timeout
  loop {
    wait = min(left, 250ms)
    if @receive(wait) is some(reply) { return reply }
    left -= wait
    if left <= 0s or not keep_waiting() { break }
  }

  @abandon()
  :failed(if left <= 0s { :hung } else { :interrupted })
}

pub data Absent { trouble: Trouble }

// A drive that has just stalled may need a while before it answers anything.
const probes = 5

// Says where the source is, if it's there.
pub fn Drive.probe(edit self, keep_waiting: fn() -> Bool) -> Source {
  var tried = 0
  loop {
    @send(:probe)
    tried += 1
    match @next_reply(keep_waiting) {
      :present(source) => return source
      :failed(trouble) => if tried == probes or trouble is :interrupted { fail Absent { trouble } }
      else => panic("a probe gets no other reply")
    }
  }
}

// The names that a listing gave, and what kept it from giving the rest.
pub data Look { names: List<Name>, trouble: Trouble? }

pub fn Drive.look_at_top(edit self, keep_waiting: fn() -> Bool) -> Look {
  // However the listing ends, it has each name that the reader sent.
  claim if succeeds {
    every Drive.next_reply returned reply {
      if reply is :names(sent) {
        every name in sent { result.names.has(name) }
      }
    }
  }

  var names = List<Name>()
  @send(:list(""))
  loop {
    match @next_reply(keep_waiting) {
      :names(more) => names.extend(more)
      :listed => return Look { names, trouble: none }
      :failed(trouble) => return Look { names, trouble }
      else => panic("a listing gets no other reply")
    }
  }
}
