// A request that has been made, and has yet to be reported.

must only panic explicitly

import ./history { Report, was_accepted }
import ./queue { Run }
import ./suspect { Suspect }
import ./types { Message }

// What a request is for. One from the queue holds the place that its messages had there.
pub type Role =
  | retry(Suspect)
  | narrowing(Size)  // The queue had halves. This is all or part of one, or else a probe.
  | fresh(Size)      // The queue had no halves.

pub type Flight {
  pub readonly role: Role,
  pub readonly messages: List<Message>,
  pub readonly newest_accepted: Int,  // As it was when the request started.
}
  claim @messages.size >= 1
  claim @role.suits(@messages)

pub fn Flight.new(take role: Role, take messages: List<Message>, newest_accepted: Int) -> Flight {
  proved require messages.size >= 1 and role.suits(messages)

  Flight { role, messages, newest_accepted }
}

pub fn Flight.objects(self) -> List<Text> { @messages.map(message => message.object) }

// Returns the part of the queue that the request took.
pub fn Flight.run(self) -> Run {
  proved require @role is not :retry(_)

  match @role {
    :narrowing(place) | :fresh(place) => Run { place, objects: @objects() }
    :retry(_) => panic("a retry isn't from the queue")
  }
}

// Returns what was held against one of its messages when the request started.
pub fn Flight.suspect(self, message: Message) -> Suspect {
  if @role is :retry(suspect) { suspect } else { Suspect(message.object) }
}

// A retry has just its suspect's message.
pub spec fn Role.suits(self, messages: [Message]) -> Bool {
  if self is :retry(suspect) { messages.size == 1 and messages[0].object == suspect.object }
}

// The reports bear out the success that it started after, and the evidence against its suspect.
pub spec fn Flight.is_backed_by(self, history: [Report], number: Int) -> Bool {
  (@newest_accepted == 0 or was_accepted(history, @newest_accepted, number))
    and if @role is :retry(suspect) { suspect.is_backed_by(history) }
}
