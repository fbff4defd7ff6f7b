// The latest items, and what has come of those that were sent to reviewers.

import bytes { Bytes }
import ./cutoffs { Score, Verdict }
import ./policy { Share }

// Names an item that was sent to a reviewer. Its number is how many items were submitted before it.
// A tuner that's loaded from an older save issues the same numbers again, so a ticket has its
// item's score too. That's kept as bits so that a ticket can be a Map's key.
pub data Ticket { number: Int, score_bits: u64? }

// Store a ticket with `bytes.encode`.
pub Ticket is Bytes

// Returns the ticket that an earlier version of this package issued as a bare number.
pub fn Ticket.new(number: Int) -> Ticket { Ticket { number, score_bits: none } }

pub fn Ticket.score(self) -> F64? { @score_bits.map(bits => F64.from_bits(bits)) }

pub type Chance = Share where it > 0

// A withdrawn ticket is no longer waited for, but it can still be answered.
pub type Review = not_asked | waiting | withdrawn | answered(Verdict)

// The chance is the one that the item had of being sent to a reviewer, when it was submitted.
pub data Item { score: Score, chance: Chance, review: Review }

pub type TicketError = unknown | expired

pub TicketError is Shown {
  fn text(self) -> Text {
    match self {
      :unknown => "the tuner didn't issue this ticket"
      :expired => "the ticket's item has left the tuner's window"
    }
  }
}

// The items are oldest first. `scored` counts those that have been submitted since tickets had
// scores, forgotten or not, so it starts from 0 when an earlier version's save is loaded.
pub type History { pub readonly items: Deque<Item>, forgotten: Size, scored: Size = 0 }

pub History is Bytes

pub fn History.new() -> History { History { items: Deque(), forgotten: 0, scored: 0 } }

// The items with lower numbers came from an earlier version, whose tickets were bare numbers.
pub fn History.first_scored(self) -> Int { @forgotten + @items.size - @scored }

// The item with this number, if it has been submitted and is still in the window.
pub spec fn History.item(self, number: Int) -> Item? { @items.items().get(number - @forgotten) }

// Whether the ticket's item is in the window, was sent to a reviewer, and has the ticket's score. A
// bare number will do only for an item that was given one.
pub spec fn History.can_answer(self, ticket: Ticket) -> Bool {
  @item(ticket.number) is some(item)
    and item.review is not :not_asked
    and (ticket.score() == item.score
      or (ticket.score() is none and ticket.number < @first_scored()))
}

// How many items have ever been submitted, which is also the next item's number.
pub spec fn History.submitted(self) -> Int { @forgotten + @items.size }

// The last `count` items, or all of them if there are fewer.
pub spec fn latest(items: [Item], count: Int) -> [Item] {
  items[(items.size - count).clamp(0, items.size)..]
}

// Returns the item's ticket, which can only be answered if the item was sent to a reviewer.
pub fn History.add(edit self, score: Score, chance: Chance, is_sent: Bool) -> Ticket {
  // An item starts without a verdict.
  claim @items.size == old @items.size + 1
    and identical(@items.items()[..@items.size - 1], (old @items).items())
  claim @items.last() is some(item)
    and item.score == score
    and item.chance == chance
    and item.review == if is_sent { :waiting } else { :not_asked }
  claim result.number == (old self).submitted() and result.score() == score
  claim @forgotten == old @forgotten and @first_scored() == (old self).first_scored()

  ticket = Ticket { number: @forgotten + @items.size, score_bits: score.bits() }
  @items.push_back(Item { score, chance, review: if is_sent { :waiting } else { :not_asked } })
  @scored += 1
  ticket
}

pub fn History.keep_latest(edit self, count: Size) {
  claim identical(@items.items(), latest((old @items).items(), count))
  claim @submitted() == (old self).submitted()

  while @items.size > count {
    @items.pop_front()
    @forgotten += 1
  }
}

// Records a verdict, in place of any earlier one for the same ticket.
pub fn History.answer(edit self, ticket: Ticket, verdict: Verdict) fails TicketError {
  // A verdict changes its own item and nothing else, so sending it again can't count twice.
  spec at = ticket.number - old @forgotten
  spec before = (old @items).items()

  claim succeeds == (old self).can_answer(ticket)
  claim if fails { identical(self, old self) }
  claim if succeeds {
    identical(
      @items.items(),
      before.with_item_at(at, Item { ..before[at], review: :answered(verdict) }),
    )
  }

  position = @position_of(ticket)
  @items[position].review = :answered(verdict)
}

// Stops waiting for a verdict on this ticket. If it has one already, that stays.
pub fn History.withdraw(edit self, ticket: Ticket) fails TicketError {
  spec at = ticket.number - old @forgotten
  spec before = (old @items).items()

  claim succeeds == (old self).can_answer(ticket)
  claim if succeeds and before[at].review is :waiting {
    identical(@items.items(), before.with_item_at(at, Item { ..before[at], review: :withdrawn }))
  } else {
    identical(self, old self)
  }

  position = @position_of(ticket)
  if @items[position].review is :waiting { @items[position].review = :withdrawn }
}

// Returns where the ticket's item is in the window, or fails if the ticket can't be answered.
fn History.position_of(self, ticket: Ticket) -> Size fails TicketError {
  if ticket.number < 0 { fail :unknown }
  if ticket.number < @forgotten { fail :expired }
  position = ticket.number - @forgotten
  item = @items.get(position) else fail :unknown

  // If the ticket was issued after the save that this was loaded from, its number may be another's.
  is_for_item = if ticket.score() is some(score) {
    score == item.score
  } else {
    ticket.number < @first_scored()
  }

  if not is_for_item { fail :unknown }

  // Nobody knows how likely such an item was to be seen, so its verdict would skew the estimates.
  if item.review is :not_asked { fail :unknown }
  position
}
