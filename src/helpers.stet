// The correction helpers: one child process for each piece that's being corrected.
import children
import cli
import exec
import tasks
import unix { Machine }
import ./pieces { Piece, Window }
import ./protocol
import ./schedule { Job }

// How long a helper has to clean up, between SIGTERM and SIGKILL.
pub const grace = 3s

// How long a helper's processes have to end by themselves, once it has exited.
const linger = 2s

// The exit code by which a helper says to try later.
const try_later_code = 75

// A helper may say why it's about to exit with 75, at greater length than a small mask. So one that
// has printed too much gets this long to exit by itself.
const last_words = 1s

// What a helper printed if it succeeded, or else why there's no answer.
pub type Ending = printed(List<u8>) | stopped | try_later | failed(Text)

// The program didn't start, which is no fault of any scene's.
pub data CannotRun { reason: LogLine }

pub CannotRun is Shown {
  fn text(self) -> LogLine { "the helper can't be run: {@reason}" }
}

type Attempt { max_bytes: Int, output: List<u8> = [], deadline: Deadline }

// A deadline covers a helper and any processes that it leaves, so it can pass after the helper has
// exited. Either way, all that's left is stopped, and `Children` reports :timed_out once it has
// gone, with the helper's own exit code in `stop_result`.
//
// That fails the try, unless the helper had already said to try later. But the report can't tell
// that 75 from one in answer to the SIGTERM. So `Children` is given no deadline, and this records
// what was found just before the signal.
type Deadline = due(MonotonicTime) | passed_while_running | passed_after_exit

fn Attempt.is_too_long(self) -> Bool { @output.size > @max_bytes }

pub type Helpers {
  program: cli.Setting,
  time_limit: Duration,
  processes: children.Children<Job>,
  attempts: Map<Job, Attempt> = Map(),
  exits: Deque<(Job, exec.RunResult)> = Deque(),
}

pub fn Helpers.new(take program: cli.Setting, time_limit: Duration) -> Helpers {
  // Each helper is sent one message, which needs no room in the queue.
  Helpers { program, time_limit, processes: children.Children<Job>.new(0) }
}

pub fn Helpers.start(edit self, job: Job, piece: Piece, scene_file: Path) {
  options = exec.Start {
    input: :pipe,
    output: :pipe,
    error: :inherit,
    group: :tree(linger),  // A helper may be a script, whose own children have to stop with it.
    input_permit: exec.any_input(),
  }

  program = @program.setting()
  Window { x, y, width, height } = piece.window
  started =
    exec.start("{program} {exec.any_argument(scene_file)} {x} {y} {width} {height}", options)
  if not @processes.add(job, started, forever, exec.StopOptions { grace }) {
    panic("a piece only has one helper at a time")
  }

  // A helper is free not to read its input, so it doesn't matter if that's closed.
  _ = @processes.send(job, protocol.question(piece))
  @processes.close(job)
  @attempts[job] = Attempt {
    max_bytes: protocol.max_answer_bytes(piece),
    deadline: :due(Clock.monotonic() + @time_limit),
  }
}

// Asks a helper to stop. It's reported by `next_ending` once it has.
pub fn Helpers.stop(edit self, job: Job) { @processes.stop(job) }

pub fn Helpers.stop_all(edit self) { @processes.stop_all() }

// Waits until a helper has news, but for no longer than `time`.
pub fn Helpers.wait(edit self, time: Duration) {
  @stop_overdue()
  longest = if @exits.is_empty() { min(time, @next_deadline() - Clock.monotonic()) } else { 0s }
  tasks.limit_waits(longest, () => @processes.wait())
  while @processes.next() is some(event) {
    match event {
      :output(job, bytes) => @collect(job, bytes)
      :exited(job, run) => @exits.push_back((job, run))
      :error(_, _) | :writable(_) => {}
    }
  }
}

fn Helpers.next_deadline(self) -> MonotonicTime {
  var soonest = MonotonicTime.distant_future()
  for _, attempt in @attempts {
    if attempt.deadline is :due(time) { soonest = min(soonest, time) }
  }

  soonest
}

fn Helpers.stop_overdue(edit self) {
  now = Clock.monotonic()
  for job, edit attempt in @attempts {
    if not (attempt.deadline is :due(time) and time <= now) { continue }
    is_helper_running = @processes.child(job) is some(child) and is_running(child)
    attempt.deadline = if is_helper_running { :passed_while_running } else { :passed_after_exit }
    @processes.set_time_limit(job, 0s)
  }
}

// This asks the system, since `Children` only reports an exit once the leftovers have gone too.
fn is_running(child: exec.ChildId) -> Bool {
  // A child that's known to be gone has a process ID of 0, which the system can't be asked about.
  pid = exec.Exec.pid(child)
  pid > 0 and Machine.process(pid) is not :failed(:missing)
}

// Only a wait serves the helpers' pipes and enforces their time limits. So call this between the
// steps of any long task.
pub fn Helpers.tend(edit self) { @wait(0s) }

// Returns a helper that has been seen to exit, if there is one.
pub fn Helpers.next_ending(edit self) -> (Job, Ending)? {
  (job, run) = try @exits.pop_front()
  attempt = @attempts.swap_remove(job) else panic("each helper has an attempt")
  (job, ending_of(run, attempt))
}

fn Helpers.collect(edit self, job: Job, bytes: [u8]) {
  edit attempt = @attempts[job]
  if attempt.is_too_long() { return }
  attempt.output.extend(bytes)
  if attempt.is_too_long() and attempt.deadline is :due(time) {
    attempt.deadline = :due(min(time, Clock.monotonic() + last_words))
  }
}

fn ending_of(run: exec.RunResult, take attempt: Attempt) -> Ending {
  // It's "try later" just if the helper exited with 75 by itself, whatever became of its processes.
  claim (succeeds and result is :try_later)
    == (run.status is :exited(75)
      or (run.status is :timed_out
        and (old attempt).deadline is :passed_after_exit
        and run.stop_result is some(:exited(75))))

  // The first arm that fits decides.
  match (run.status, attempt.is_too_long()) {
    _ if own_exit_code(run, attempt.deadline) == try_later_code => :try_later
    (:too_large, _) | (_, true) => :failed("it printed too much")
    (:exited(0), _) if run.complete => :printed(attempt.output)
    (:exited(0), _) => :failed("it left a process running")
    (:exited(code), _) => :failed("it exited with {code}")
    (:killed(signal), _) => :failed("it was killed by signal {signal}")
    (:timed_out, _) => :failed("it took too long")
    (:needs_terminal, _) => :failed("it needed the terminal")
    (:canceled, _) => :stopped
    (:not_runnable, _) => fail CannotRun { reason: "it isn't a program" }
    (:failed(cause), _) => fail CannotRun { reason: "{cause}" }
  }
}

// The code that a helper exited with, if it did so by itself and not because it was stopped.
fn own_exit_code(run: exec.RunResult, deadline: Deadline) -> Int? {
  match (run.status, deadline, run.stop_result) {
    (:exited(code), _, _) | (:timed_out, :passed_after_exit, some(:exited(code))) => code
    else => none
  }
}
