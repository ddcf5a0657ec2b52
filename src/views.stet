// What a player is shown when they ask. Nothing here changes the palace.
import ./backlog { Backlog }
import ./prose

const short_queue_size = 8

// Lists the oldest few sneezes, or all of them if `is_whole` is set.
pub fn queue(backlog: Backlog, is_whole: Bool) -> Text {
  waiting = backlog.waiting
  shown = if is_whole { waiting[..] } else { waiting.first_items(short_queue_size) }
  var text = "The announcer is {waiting.size} sneezes behind. Oldest first:"
  for sneeze in shown {
    text.add("\n  {prose.title(sneeze)}, {prose.occasion(sneeze)}")
  }

  if shown.size < waiting.size {
    text.add("\n  ...and {waiting.size - shown.size} more (queue all).")
  }

  text
}
