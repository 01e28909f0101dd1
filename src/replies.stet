// The replies that one client has yet to be sent. They pass from the task that reads from it to the
// one that writes to it.
must only panic explicitly

import tasks

pub shared port Replies = Outbox { add, take_all, size }

// `changed` is woken whenever replies are added or taken.
pub type Outbox { changed: tasks.Notify, text: Text = "" }

pub fn new(changed: tasks.Notify) -> Outbox { Outbox { changed } }

pub fn Outbox.add(edit self, reply: Str) {
  claim @text == old @text + reply

  @text.add(reply)
  @changed.wake_all()
}

pub fn Outbox.take_all(edit self) -> Text {
  claim result == old @text and @text.is_empty()

  if not @text.is_empty() { @changed.wake_all() }
  replace(edit @text, "")
}

pub fn Outbox.size(self) -> Int { @text.size }
