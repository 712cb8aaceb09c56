// The correction helpers: one child process for each piece that's being corrected.
import children
import cli
import exec
import tasks
import ./pieces { Piece, Window }
import ./protocol
import ./schedule { Job }

// How long a helper has to clean up, between SIGTERM and SIGKILL.
pub const grace = 3s

// A helper may say why it's about to exit with 75, at greater length than a small mask. So one that
// has printed too much gets this long to exit by itself.
const last_words = 1s

// What a helper printed if it succeeded, or else why there's no answer.
pub type Ending = printed(List<u8>) | stopped | try_later | failed(Text)

// The program didn't start, which is no fault of any scene's.
pub data CannotRun { reason: LogLine }

pub CannotRun is Shown {
  fn text(self) -> LogLine { "the helper can't be run: {@reason}" }
}

type Output { max_bytes: Int, deadline: MonotonicTime, bytes: List<u8> = [] }

fn Output.is_too_long(self) -> Bool { @bytes.size > @max_bytes }

pub type Helpers {
  program: cli.Setting,
  time_limit: Duration,
  processes: children.Children<Job>,
  outputs: Map<Job, Output> = Map(),
  exits: Deque<(Job, exec.RunResult)> = Deque(),
}

pub fn Helpers.new(take program: cli.Setting, time_limit: Duration) -> Helpers {
  // Each helper is sent one message, which needs no room in the queue.
  Helpers { program, time_limit, processes: children.Children<Job>.new(0) }
}

pub fn Helpers.start(edit self, job: Job, piece: Piece, scene_file: Path) {
  options = exec.Start {
    input: :pipe,
    output: :pipe,
    error: :inherit,
    group: :tree(0s),  // A helper may be a script, whose own children have to stop with it.
    input_permit: exec.any_input(),
  }

  program = @program.setting()
  Window { x, y, width, height } = piece.window
  started =
    exec.start("{program} {exec.any_argument(scene_file)} {x} {y} {width} {height}", options)
  if not @processes.add(job, started, @time_limit, exec.StopOptions { grace }) {
    panic("a piece only has one helper at a time")
  }

  // A helper is free not to read its input, so it doesn't matter if that's closed.
  _ = @processes.send(job, protocol.question(piece))
  @processes.close(job)
  @outputs[job] = Output {
    max_bytes: protocol.max_answer_bytes(piece),
    deadline: Clock.monotonic() + @time_limit,
  }
}

// Asks a helper to stop. It's reported by `next_ending` once it has.
pub fn Helpers.stop(edit self, job: Job) { @processes.stop(job) }

pub fn Helpers.stop_all(edit self) { @processes.stop_all() }

// Waits until a helper has news, but for no longer than `time`.
pub fn Helpers.wait(edit self, time: Duration) {
  tasks.limit_waits(if @exits.is_empty() { time } else { 0s }, () => @processes.wait())
  while @processes.next() is some(event) {
    match event {
      :output(job, bytes) => @collect(job, bytes)
      :exited(job, run) => @exits.push_back((job, run))
      :error(_, _) | :writable(_) => {}
    }
  }
}

// Only a wait serves the helpers' pipes and enforces their time limits. So call this between the
// steps of any long task.
pub fn Helpers.tend(edit self) { @wait(0s) }

// Returns a helper that has been seen to exit, if there is one.
pub fn Helpers.next_ending(edit self) -> (Job, Ending)? {
  (job, run) = try @exits.pop_front()
  output = @outputs.swap_remove(job) else panic("each helper has an output")
  (job, ending_of(run, output))
}

fn Helpers.collect(edit self, job: Job, bytes: [u8]) {
  edit output = @outputs[job]
  if output.is_too_long() { return }
  output.bytes.extend(bytes)
  if output.is_too_long() {
    @processes.set_time_limit(job, min(last_words, output.deadline - Clock.monotonic()))
  }
}

fn ending_of(run: exec.RunResult, take output: Output) -> Ending {
  claim (succeeds and result is :try_later) == (run.status is :exited(75))

  if run.status is :exited(75) { return :try_later }
  if output.is_too_long() { return :failed("it printed too much") }
  match run.status {
    :exited(0) if run.complete => :printed(output.bytes)
    :exited(0) => :failed("it left a process running")
    :exited(code) => :failed("it exited with {code}")
    :killed(signal) => :failed("it was killed by signal {signal}")
    :timed_out => :failed("it took too long")
    :needs_terminal => :failed("it needed the terminal")
    :too_large => :failed("it printed too much")
    :canceled => :stopped
    :not_runnable => fail CannotRun { reason: "it isn't a program" }
    :failed(cause) => fail CannotRun { reason: "{cause}" }
  }
}
