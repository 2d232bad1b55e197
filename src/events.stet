// What can happen during a sitting, and why it may be refused.
import json { Json }
import ./plan { Name, Positive }

// Every event is about the agenda item that's being debated.
pub type Event =
  | spoke(Speech)
  | withdrew(Mention)  // The speaker gives up their turn, and their group keeps the time.
  | granted_reply(Mention)
  | raised_hand(Mention)  // The member asks for a floor turn.
  | yielded(Yield)
  | closed  // The debate ends, whoever is still to speak, and the next item opens.

// `seconds` is how long the speaker really spoke, whatever their turn allowed. It leaves out the
// wait for interpretation.
pub data Speech { speaker: Name, seconds: Positive }
pub data Mention { speaker: Name }

// A group gives away some of its time on this item: to the group `to`, or else to the house, which
// shares it among the other groups that are short of time.
pub data Yield { group: Name, seconds: Positive, to: Name? = none }

pub Event is Json { tag = :member("event") }

pub type Refusal =
  | sitting_is_over
  | unknown_member(Text)
  | unknown_group(Text)
  | no_turn(Text)
  | no_request(Text)
  | no_replies_left
  | no_floor_turns
  | already_asked(Text)
  | past_the_end(most_seconds: Int)
  | yields_too_much(most_seconds: Int)
  | yields_to_itself

pub Refusal is Shown {
  fn text(self) -> Text {
    match self {
      :sitting_is_over => "the last item is already closed"
      :unknown_member(name) => "the member \"{name}\" isn't listed"
      :unknown_group(name) => "the group \"{name}\" isn't listed"
      :no_turn(name) => "\"{name}\" has no turn on this item"
      :no_request(name) => "\"{name}\" has no request on this item"
      :no_replies_left => "the rules allow no more replies on this item"
      :no_floor_turns => "the rules allow no floor turns"
      :already_asked(name) => "\"{name}\" already has a request or a raised hand on this item"
      :past_the_end(most) =>
        "the sitting ends after {most.with_noun("second", "seconds")} of this speech"
      :yields_too_much(most) => "the group has {most.with_noun("second", "seconds")} on this item"
      :yields_to_itself => "a group can't yield to itself"
    }
  }
}
