// The receiver under test, and perhaps a second one that has no backlog. That one hears the same,
// and each call checks that the backlog has changed nothing in the current round.
import remainders { Message, Outcome, Receiver, Round }
import ./radio { age_of }

pub data Gateway { receiver: Receiver, without_backlog: Receiver? = none }

pub fn Gateway.round(self) -> Round { @receiver.round }

pub fn Gateway.receive(edit self, sensor: u32, message: [u8]) {
  if edit @without_backlog is some(other) {
    other.receive(sensor, message) catch _ {}
  }

  @receiver.receive(sensor, message)
}

// A batch has to be all for the current round, or all for missing blocks.
pub fn Gateway.decode(edit self) -> List<Message> {
  requests = @receiver.decode()
  current = requests.filter(request => age_of(request.bytes, @round()) == 0)
  expect current.is_empty() or current == requests
  if edit @without_backlog is some(other) { expect other.decode() == current }
  requests
}

pub fn Gateway.set_twin(edit self, sensor: u32, twin: u32?) {
  @receiver.set_twin(sensor, twin)
  if edit @without_backlog is some(other) { expect other.set_twin(sensor, twin) succeeds }
}

pub fn Gateway.finish_round(edit self) -> Outcome {
  outcome = @receiver.finish_round()
  if edit @without_backlog is some(other) {
    expect outcome == Outcome { ..other.finish_round(), late: outcome.late, lost: outcome.lost }
  }

  outcome
}
