// All the rules about a client who's slow to take their output. A client's backlog is what their
// outbox holds, apart from talk.

// ## Falling behind

pub const max_backlog = 64 << 10
const max_unsent_talk = 32 << 10

// A client who'd be this far behind is dismissed.
pub fn is_too_far_behind(backlog: Int) -> Bool { backlog > max_backlog }

// Talk mustn't get anyone dismissed, so it's refused while a listener has too much of it waiting.
pub fn can_take_more_talk(unsent_talk: Int) -> Bool { unsent_talk < max_unsent_talk }

// ## Bursts

// A client with less of a backlog than this is keeping up.
const easy_backlog = max_backlog / 4

// With more than this, the rest of a burst waits. That leaves room for its next answers.
const heavy_backlog = max_backlog / 2

const max_burst_wait = 1s

// The server can answer a burst of commands faster than anyone reads, which alone would put them
// too far behind. So it waits for them if their backlog has just shot up. One that has built up
// slowly, as it does behind talk, holds up nothing.
pub data Pace { last_kept_up: MonotonicTime }

// How long the client's next line may wait for them to read, or none if it needn't.
pub fn Pace.time_to_wait(edit self, backlog: Int, now: MonotonicTime) -> Duration? {
  if backlog < easy_backlog { @last_kept_up = now }
  if backlog > heavy_backlog { @last_kept_up + max_burst_wait - now } else { none }
}

// ## Output that doesn't move

pub const max_stuck_time = 1m

// A client is dismissed if none of their output can be written for this long. But in time, talk can
// fill the socket of someone who isn't reading, so that's only if they've never been sent any.
pub fn is_stuck(since_last_write: Duration, has_been_sent_talk: Bool) -> Bool {
  since_last_write >= max_stuck_time and not has_been_sent_talk
}

// After an outage of 30 seconds, TCP may not try again for as long. And output stops keepalive,
// which may have been running for 200 seconds, so this has to fit in what's left of 5 minutes.
const max_unresponsive_time = 80s

// Whether a client has had output to take for too long, and has neither taken any nor sent
// anything. They may be cut off, or may only have stopped reading, and the server can't tell which.
// So they count as away, but keep their connection.
pub fn is_unresponsive(
  untaken_since: MonotonicTime,
  last_heard: MonotonicTime,
  now: MonotonicTime,
) -> Bool {
  now - max(untaken_since, last_heard) >= max_unresponsive_time
}

// ## After a dismissal

const max_input_after_dismissal = 1 << 20

// A dismissed client's lines are still carried out, but a flood of them may never let up.
pub fn has_sent_enough(input_since_dismissal: Int) -> Bool {
  input_since_dismissal > max_input_after_dismissal
}
