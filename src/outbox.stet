// What a client has yet to be sent.
import ./slow_clients

// A client is dismissed when they quit, or are too slow. Nothing more is added after that, and
// their connection goes on to close.
pub data Outbox {
  text: Text = "",
  talk_size: Int = 0,  // how much of the text is what players said
  is_dismissed: Bool = false,
}

// Talk doesn't count toward falling behind, or a rival could get a slow reader dismissed.
pub fn Outbox.backlog(self) -> Int { @text.size - @talk_size }

pub fn Outbox.add(edit self, text: Str, is_talk: Bool) {
  claim if is_talk and not old @is_dismissed {
    @text == old @text + "{text}\n"
      and not @is_dismissed
      and @text.size - @talk_size == old @text.size - old @talk_size
  }

  if @is_dismissed { return }
  if is_talk {
    @talk_size += text.size + 1
  } else {
    @is_dismissed = slow_clients.is_too_far_behind(@backlog() + text.size)
  }

  @text.add(if @is_dismissed { "You have fallen too far behind. Goodbye.\n" } else { "{text}\n" })
}
