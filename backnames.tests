import ./kinds

type Step =
  | add
  | add_too_much
  | offer_too_much
  | rename
  | ask
  | reply
  | brief_reply
  | truncated_reply
  | parse

// Each of the edits brings names that the message has never had.
fn Message.take_step(edit self, step: Step, number: Int) {
  name = Name("a.b.c.d.e.f.g.h{number}")
  record = Record.a(name, 60, [0; 4])
  too_large = Record(name, kinds.txt, 60, List.filled(512, u8(0)))
  match step {
    :add => {
      if @count(:additional) > 0 { expect @remove(:additional, 0) == [] }
      expect @add(:additional, [record], if number % 2 == 0 { :required } else { :optional(0) })
        == []
    }
    :add_too_much => expect @add(:answer, [too_large], :required) fails NoRoom { .. }
    :offer_too_much => expect @add(:answer, [too_large], :optional(0)).size == 1
    :rename => if @count(:additional) > 0 { expect @rename(:additional, 0, name) == [] }
    :ask => expect @rename_question(0, name) == []
    :reply => self = @reply_to(self, :udp, 512).message
    :brief_reply => self = @reply_to(self, :udp, 512, brief: true).message
    :truncated_reply => {
      expect @add(:answer, [Record(name, kinds.txt, 60, List.filled(200, u8(0)))], :required) == []
      self = @reply_to(self, :udp, 512, spare: 400).message
      expect @count(:answer) == 0
    }
    :parse => {
      self = Message.parse(@bytes())
      expect @set_limit(512) == []
    }
  }
}

// One kind of step may clear up after another, so each run repeats just two of them.
test "a message's memory doesn't grow, whichever edits and replies are repeated" {
  round = [each(Step.all), each(Step.all)]
  var message = Message(0, 0, 512)
  expect message.add_question(Question { name: Name.root(), kind: kinds.a }) == []
  for number in 0..600 {
    message.take_step(round[number % 2], number / 2)
    expect message.buffer.endings.count() < 1200 and message.buffer.source.size <= 512
  }
}
