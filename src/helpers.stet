// The correction helpers: one child process for each piece that's being corrected.
import children
import cli
import exec
import tasks
import unix { Machine }
import ./pieces { Piece, Window }
import ./protocol
import ./schedule { Job }

// How long a helper has to clean up, between SIGTERM and SIGKILL.
pub const grace = 3s

// How long a helper's processes have to end by themselves, once it has exited.
const linger = 2s

// A helper may say why it's about to exit with 75, at greater length than a small mask. So one that
// has printed too much gets this long to exit by itself.
const last_words = 1s

// What a helper printed if it succeeded, or else why there's no answer.
pub type Ending = printed(List<u8>) | stopped | try_later | failed(Text)

// The program didn't start, which is no fault of any scene's.
pub data CannotRun { reason: LogLine }

pub CannotRun is Shown {
  fn text(self) -> LogLine { "the helper can't be run: {@reason}" }
}

type Attempt {
  max_bytes: Int,
  deadline: MonotonicTime,
  output: List<u8> = [],
  timing: Timing = :in_time,
}

// Once the deadline has passed, this says whether the helper itself had exited by then.
type Timing = in_time | late | only_leftovers_late

fn Attempt.is_too_long(self) -> Bool { @output.size > @max_bytes }

pub type Helpers {
  program: cli.Setting,
  time_limit: Duration,
  processes: children.Children<Job>,
  attempts: Map<Job, Attempt> = Map(),
  exits: Deque<(Job, exec.RunResult)> = Deque(),
}

pub fn Helpers.new(take program: cli.Setting, time_limit: Duration) -> Helpers {
  // Each helper is sent one message, which needs no room in the queue.
  Helpers { program, time_limit, processes: children.Children<Job>.new(0) }
}

pub fn Helpers.start(edit self, job: Job, piece: Piece, scene_file: Path) {
  options = exec.Start {
    input: :pipe,
    output: :pipe,
    error: :inherit,
    group: :tree(linger),  // A helper may be a script, whose own children have to stop with it.
    input_permit: exec.any_input(),
  }

  program = @program.setting()
  Window { x, y, width, height } = piece.window
  started =
    exec.start("{program} {exec.any_argument(scene_file)} {x} {y} {width} {height}", options)
  if not @processes.add(job, started, forever, exec.StopOptions { grace }) {
    panic("a piece only has one helper at a time")
  }

  // A helper is free not to read its input, so it doesn't matter if that's closed.
  _ = @processes.send(job, protocol.question(piece))
  @processes.close(job)
  @attempts[job] = Attempt {
    max_bytes: protocol.max_answer_bytes(piece),
    deadline: Clock.monotonic() + @time_limit,
  }
}

// Asks a helper to stop. It's reported by `next_ending` once it has.
pub fn Helpers.stop(edit self, job: Job) { @processes.stop(job) }

pub fn Helpers.stop_all(edit self) { @processes.stop_all() }

// Waits until a helper has news, but for no longer than `time`.
pub fn Helpers.wait(edit self, time: Duration) {
  @time_out_late()
  longest = if @exits.is_empty() { min(time, @next_deadline() - Clock.monotonic()) } else { 0s }
  tasks.limit_waits(longest, () => @processes.wait())
  while @processes.next() is some(event) {
    match event {
      :output(job, bytes) => @collect(job, bytes)
      :exited(job, run) => @exits.push_back((job, run))
      :error(_, _) | :writable(_) => {}
    }
  }
}

fn Helpers.next_deadline(self) -> MonotonicTime {
  var soonest = MonotonicTime.distant_future()
  for _, attempt in @attempts {
    if attempt.timing is :in_time { soonest = min(soonest, attempt.deadline) }
  }

  soonest
}

// `Children` only reports an exit once all of a helper's processes have gone, and can't say whether
// it came before the SIGTERM. So it's only told of a deadline after a look at the helper.
fn Helpers.time_out_late(edit self) {
  now = Clock.monotonic()
  for job, edit attempt in @attempts {
    if attempt.timing is not :in_time or now < attempt.deadline { continue }
    is_running = @processes.child(job) is some(child) and not has_exited(child)
    attempt.timing = if is_running { :late } else { :only_leftovers_late }
    @processes.set_time_limit(job, 0s)
  }
}

fn has_exited(child: exec.ChildId) -> Bool {
  pid = exec.Exec.pid(child)
  pid <= 0 or Machine.process(pid) is :failed(:missing)
}

// Only a wait serves the helpers' pipes and enforces their time limits. So call this between the
// steps of any long task.
pub fn Helpers.tend(edit self) { @wait(0s) }

// Returns a helper that has been seen to exit, if there is one.
pub fn Helpers.next_ending(edit self) -> (Job, Ending)? {
  (job, run) = try @exits.pop_front()
  attempt = @attempts.swap_remove(job) else panic("each helper has an attempt")
  (job, ending_of(run, attempt))
}

fn Helpers.collect(edit self, job: Job, bytes: [u8]) {
  edit attempt = @attempts[job]
  if attempt.is_too_long() { return }
  attempt.output.extend(bytes)
  if attempt.is_too_long() {
    attempt.deadline = min(attempt.deadline, Clock.monotonic() + last_words)
  }
}

fn ending_of(run: exec.RunResult, take attempt: Attempt) -> Ending {
  // It's "try later" just if the helper exited with 75 by itself, whatever became of its processes.
  claim (succeeds and result is :try_later)
    == (run.status is :exited(75)
      or (run.status is :timed_out
        and (old attempt).timing is :only_leftovers_late
        and run.stop_result is some(:exited(75))))

  exited_first = run.status is :timed_out and attempt.timing is :only_leftovers_late
  if run.status is :exited(75) or (exited_first and run.stop_result is some(:exited(75))) {
    return :try_later
  }

  if attempt.is_too_long() { return :failed("it printed too much") }
  match run.status {
    :exited(0) if run.complete => :printed(attempt.output)
    :exited(0) => :failed("it left a process running")
    :exited(code) => :failed("it exited with {code}")
    :killed(signal) => :failed("it was killed by signal {signal}")
    :timed_out => :failed("it took too long")
    :needs_terminal => :failed("it needed the terminal")
    :too_large => :failed("it printed too much")
    :canceled => :stopped
    :not_runnable => fail CannotRun { reason: "it isn't a program" }
    :failed(cause) => fail CannotRun { reason: "{cause}" }
  }
}
