// The replies that one client has yet to be sent. They pass from the task that reads from it to the
// one that writes to it.
must only panic explicitly

import tasks

const max_unsent = 256 << 10

pub shared port Replies = Outbox { add, add_list, take_all, is_empty, is_full }

// `changed` is woken whenever replies are added or taken.
pub type Outbox { changed: tasks.Notify, text: Text = "", longest_list: Size = 0 }

pub fn new(changed: tasks.Notify) -> Outbox { Outbox { changed } }

pub fn Outbox.add(edit self, reply: Str) {
  claim @text == old @text + reply

  @text.add(reply)
  @changed.wake_all()
}

// Adds a reply that can be over the limit by itself. From then on, one like it fits besides.
pub fn Outbox.add_list(edit self, reply: Str) {
  claim @text == old @text + reply

  @longest_list = max(@longest_list, reply.size)
  @add(reply)
}

pub fn Outbox.take_all(edit self) -> Text {
  claim result == old @text and @text.is_empty()

  if not @text.is_empty() { @changed.wake_all() }
  replace(edit @text, "")
}

pub fn Outbox.is_empty(self) -> Bool { @text.is_empty() }

pub fn Outbox.is_full(self) -> Bool { @text.size >= max_unsent + @longest_list }
