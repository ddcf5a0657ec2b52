// Reads the lines that a deputy types, no faster than a person could type them.
import rate_limit { Bucket, BucketLimit }
import server/listener
import server/saved_state { Watch }
import ./screen

const max_line_size = 512
const pace = BucketLimit { n: 2, per: 1s, burst: 8 }

// News may interrupt any wait, so this remembers how far the next line had got.
pub type Keyboard {
  allowance: Bucket,
  held_back: List<u8>? = none,  // A whole line that's waiting for its turn.
  is_too_long: Bool = false,    // Whether the line that's arriving is being dropped.
}

pub fn Keyboard.new() -> Keyboard { Keyboard { allowance: Bucket.full(pace, Clock.monotonic()) } }

// Returns none if there's no line to carry out yet, and does so as soon as `news` is due.
pub fn Keyboard.next_line(
  edit self,
  edit connection: listener.Connection,
  news: Watch,
) -> List<u8>? {
  line = @held_back.take() else try @read_line(edit connection, news)
  :wait(delay) = @allowance.try_take(pace, Clock.monotonic()) else return line
  @held_back = line
  connection.flush()
  _ = connection.wait_for(news.key, delay, () => news.is_due())
  none
}

// A line that's too long is dropped a piece at a time, and is refused once its end arrives.
fn Keyboard.read_line(edit self, edit connection: listener.Connection, news: Watch) -> List<u8>? {
  connection.mark_idle()
  line = connection.read_line_or(max_line_size, news.key, () => news.is_due()) catch :too_long {
    @is_too_long = true
    connection.skip(connection.buffered().find_or_end('\n'))
    return none
  }

  if line is none or not @is_too_long { return line }
  @is_too_long = false
  screen.show(edit connection, "That's more than the clerks can write on one line.")
  none
}
