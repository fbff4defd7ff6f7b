// The latest items, and what has come of those that were sent to reviewers.

import bytes { Bytes }
import ./cutoffs { Score, Verdict }
import ./policy { Share }

// Names an item that was sent to a reviewer. Store it as `Int(ticket)`, and get it back with
// `Ticket(number)`.
pub type Ticket = distinct Int

pub type Chance = Share where it > 0

pub type Review = not_asked | waiting | answered(Verdict)

// The chance is the one that the item had of being sent to a reviewer, when it was submitted.
pub data Item { score: Score, chance: Chance, review: Review }

pub type TicketError = unknown | expired

pub TicketError is Shown {
  fn text(self) -> Text {
    match self {
      :unknown => "the tuner didn't issue this ticket"
      :expired => "the ticket's item has left the tuner's window"
    }
  }
}

// The items are oldest first. A ticket is the number of items that were submitted before its own.
pub type History { pub readonly items: Deque<Item>, forgotten: Size }

pub History is Bytes

pub fn History.new() -> History { History { items: Deque(), forgotten: 0 } }

// The item that a ticket names, if it has been submitted and is still in the window.
pub spec fn History.item(self, ticket: Ticket) -> Item? {
  @items.items().get(Int(ticket) - @forgotten)
}

// How many items have ever been submitted, which is also the next item's ticket.
pub spec fn History.submitted(self) -> Int { @forgotten + @items.size }

// The last `count` items, or all of them if there are fewer.
pub spec fn latest(items: [Item], count: Int) -> [Item] {
  items[(items.size - count).clamp(0, items.size)..]
}

// Returns the item's ticket, which can only be answered if the item was sent to a reviewer.
pub fn History.add(edit self, score: Score, chance: Chance, is_sent: Bool) -> Ticket {
  // An item starts without a verdict.
  claim @items.size == old @items.size + 1
    and identical(@items.items()[..@items.size - 1], (old @items).items())
  claim @items.last() is some(item)
    and item.score == score
    and item.chance == chance
    and item.review == if is_sent { :waiting } else { :not_asked }
  claim Int(result) == (old self).submitted() and @forgotten == old @forgotten

  ticket = Ticket(@forgotten + @items.size)
  @items.push_back(Item { score, chance, review: if is_sent { :waiting } else { :not_asked } })
  ticket
}

pub fn History.keep_latest(edit self, count: Size) {
  claim identical(@items.items(), latest((old @items).items(), count))
  claim @submitted() == (old self).submitted()

  while @items.size > count {
    @items.pop_front()
    @forgotten += 1
  }
}

// Records a verdict, in place of any earlier one for the same ticket.
pub fn History.answer(edit self, ticket: Ticket, verdict: Verdict) fails TicketError {
  // A verdict changes its own item and nothing else, so sending it again can't count twice.
  spec at = Int(ticket) - old @forgotten
  spec before = (old @items).items()

  claim succeeds == (0 <= at < before.size and before[at].review is not :not_asked)
  claim if fails { identical(self, old self) }
  claim if succeeds {
    identical(
      @items.items(),
      before.with_item_at(at, Item { ..before[at], review: :answered(verdict) }),
    )
  }

  if Int(ticket) < 0 { fail :unknown }
  if Int(ticket) < @forgotten { fail :expired }
  edit item = @items.get(Int(ticket) - @forgotten) else fail :unknown

  // Nobody knows how likely such an item was to be seen, so its verdict would skew the estimates.
  if item.review is :not_asked { fail :unknown }
  item.review = :answered(verdict)
}
