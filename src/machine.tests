// A simulated machine with a failing drive, which runs the real program and its real readers.
import io
import tasks
import server/scenarios { CommandResult, run_command }
import ./protocol { Reply, Request }
import ./reader

pub const block = 4096

// The machine's file "faults" has a line for each, such as `fail read a.bin 4096`, `hang open
// a.bin` or `fail list atas`, so that a test can change them between runs. A time in place of the
// first word, as in `200 anything`, has the request succeed after that many milliseconds. The
// top folder is `.`, and with `fail finish .` its listing gives every name before it fails. The
// path `*` stands for any that's read, listed or examined.
fn fault_for(request: Request) -> (Text, Text)? {
  faults = io.read_text("faults") catch io.Error { reason: :missing, .. } { return none }
  for line in faults.lines() {
    words = line.words().list()
    is_hit = match (request, words[1..]) {
      (:read(_, _, _), ["read", "*"])
        | (:list(_), ["list", "*"])
        | (:inspect(_), ["inspect", "*"]) => true
      (:read(path, _, span), ["read", name, at]) =>
        path == name and span.start <= (at.to_int() else panic("not an offset")) < span.end
      (:read(path, _, _), ["open", name]) => path == name
      (:list(""), ["list" | "finish", "."]) => true
      (:list(path), ["list", name]) | (:inspect(path), ["inspect", name]) => path == name
      (_, ["anything"]) => true
      else => false
    }

    if is_hit { return (words[0], words[1]) }
  }

  none
}

fn faulty_reader() -> u8 {
  [_, _, source, to] = Env.args() else panic("not a reader's arguments")
  reader.each_request(request => {
    (how, step) =
      fault_for(request) else return reader.answer("{source}", "{to}", request, reader.send)

    if how.to_int() is some(delay) {
      _ = tasks.sleep(Duration.from_ms(delay))
      return reader.answer("{source}", "{to}", request, reader.send)
    }

    if step == "read" { reader.send(:opened) }
    if step == "finish" {
      reader.answer("{source}", "{to}", request, reply => {
        if reply is :names(_) { reader.send(reply) }
      })
    }

    if how == "hang" { _ = tasks.sleep(24h) }
    reader.send(:failed(:error("Input/output error")))
  }) catch _ {
    return 3
  }

  0
}

pub fn on_machine(main: concurrent fn() -> u8, files: [(Str, [u8])], scene: fn()) {
  scenarios.run(main, autostart: false, files: files, other_programs: _ => faulty_reader(), scene)
}

pub fn run_rescue(options: Str = "") -> CommandResult { run_command("run drive --to to {options}") }

// Bytes that are never zero, and that differ from block to block.
pub fn pattern(size: Size) -> List<u8> { List.filled_by(size, at => u8(1 + at % 251)) }
