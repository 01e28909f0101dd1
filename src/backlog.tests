// A backlog with room for this many entries of two bytes.
fn room_for(count: u8) -> Backlog { Backlog(Int(count) * (2 + entry_overhead)) }

fn Backlog.add(edit self, level: Level, text: Str) { @offer(level, Frozen.of(copy text)) }

fn Backlog.deliver_all(edit self) -> List<Text> {
  var texts = List<Text>()
  while @deliver() is some(entry) { texts.push(entry.message.value) }
  texts
}

test "entries are delivered in the order that they came, whatever their levels" {
  var backlog = room_for(3)
  backlog.add(:debug, "d1")
  backlog.add(:fatal, "f1")
  backlog.add(:debug, "d2")
  expect backlog.waiting() == 3
  expect backlog.deliver_all() == ["d1", "f1", "d2"]
  expect not backlog.has_news()
}

test "a full backlog drops the oldest of its least severe entries" {
  var backlog = room_for(3)
  backlog.add(:info, "i1")
  backlog.add(:debug, "d1")
  backlog.add(:info, "i2")
  backlog.add(:error, "e1")
  backlog.add(:info, "i3")
  backlog.add(:trace, "t1")
  expect backlog.deliver_all() == ["i2", "e1", "i3"]
  expect backlog.has_news()
  expect backlog.report_drops() == [1, 1, 1, 0, 0, 0]
  expect backlog.report_drops() == [0; 6]
  expect (backlog.matched, backlog.delivered, backlog.dropped) == (6, 3, 3)
}

test "a large entry pushes out as many small ones as it needs to" {
  var backlog = room_for(3)
  for text in ["d1", "d2", "d3"] { backlog.add(:debug, text) }
  backlog.add(:error, "large")
  expect backlog.deliver_all() == ["d3", "large"]
}

type Step = add(Level, size: u8) | deliver | report

test "a backlog agrees with a plain list" (steps: List<Step>) {
  var backlog = Backlog(700), model = List<(Level, Text)>(), lost: PerLevel = [0; 6]
  for number, step in steps {
    match step {
      :add(level, size) => {
        text = "{number}".pad_end(size)
        backlog.add(level, text)
        model.push((level, text))
        while model.sum(entry => entry.1.size + 128) > 700 {
          at = model.find_min_by(entry => Int(entry.0)) else panic("it isn't empty")
          lost[Int(model.remove(at).0)] += 1
        }
      }
      :deliver => {
        expected = if model.is_empty() { none } else { some(model.remove(0).1) }
        expect backlog.deliver().map(entry => copy entry.message.value) == expected
      }
      :report => expect backlog.report_drops() == replace(edit lost, [0; 6])
    }

    expect backlog.waiting() == model.size
    expect backlog.has_news() == (not model.is_empty() or lost.sum() > 0)
  }

  expect backlog.deliver_all() == model.map(entry => copy entry.1)
}
