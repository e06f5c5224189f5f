// The ids of the last period's scores, even removed ones, and what each of those scores was.
must only panic explicitly

import ./block_queue { BlockQueue }
import ./players { Points }
import ./postings { IdUse, Posting, ScoreId }
import ./shelves { Shelves }

const shelf_count = 256

pub data Receipt { name: Text, points: Points, expires: MonotonicTime }

pub type Receipts {
  by_id: Shelves<Receipt> = Shelves(shelf_count),
  oldest_first: BlockQueue<(ScoreId, MonotonicTime)> = BlockQueue(),
}

pub fn Receipts.new() -> Receipts {
  claim every id: ScoreId { result.get(id) is none }

  Receipts {}
}

// The receipt may have expired.
pub fn Receipts.get(self, id: ScoreId) -> read Receipt? { @by_id.get(Text(id)) }

pub fn Receipts.use_of(self, posting: Posting, now: MonotonicTime) -> IdUse {
  claim if posting.id is some(id) and @get(id) is some(receipt) and now < receipt.expires {
    result
      == if receipt.name == posting.name and receipt.points == posting.points {
        :same_score
      } else {
        :other_score
      }
  } else {
    result is :unused
  }

  id = posting.id else return :unused
  receipt = @get(id) else return :unused
  if receipt.expires <= now { return :unused }
  is_same = receipt.name == posting.name and receipt.points == posting.points
  if is_same { :same_score } else { :other_score }
}

// Remembers the posting's id, if it has one.
pub fn Receipts.add(edit self, posting: Posting, expires: MonotonicTime) {
  claim every id: ScoreId {
    @get(id)
      == if posting.id == id {
        Receipt { name: posting.name, points: posting.points, expires }
      } else {
        (old self).get(id)
      }
  }

  id = posting.id else return
  receipt = Receipt { name: posting.name, points: posting.points, expires }
  @by_id.put(Text(id), receipt)
  @oldest_first.push_back((id, expires))
}

// Gives back the memory of at most `limit` that have expired.
pub fn Receipts.expire(edit self, now: MonotonicTime, limit: Size) {
  claim every id: ScoreId {
    @get(id) == (old self).get(id)
      or (@get(id) is none and (old self).get(id) is some(gone) and gone.expires <= now)
  }

  for _ in 0..limit {
    if now < (@oldest_first.first() else return).1 { return }
    (id, _) = @oldest_first.pop_front() else never

    // The id may have been used again since.
    if @get(id) is some(receipt) and receipt.expires <= now { _ = @by_id.remove(Text(id)) }
  }
}
