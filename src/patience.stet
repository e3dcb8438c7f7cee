// Limits how long sensors wait for their neighbors in a round. The current blocks have one
// patience, and catching up has another.

import ./messages { Message }

// It counts calls of `Receiver.decode`.
pub type Patience { limit: Size, pub readonly spent: Size = 0 }

pub fn Patience.new(limit: Size) -> Patience { Patience { limit } }

pub fn Patience.may_wait(self) -> Bool { @spent < @limit }

// Counts a call, unless it asks for nothing, since then nobody is waiting.
pub fn Patience.spend_on(edit self, requests: [Message]) {
  claim if requests.is_empty() { identical(self, old self) }

  if @may_wait() and not requests.is_empty() { @spent += 1 }
}

pub fn Patience.renew(edit self) { @spent = 0 }
