// Several people act on the same stock at once. Whatever they're told has to be what a plain ledger
// would have said, had their calls come one at a time.
import calls { Edit, Seen }
import concurrency_check { Timing }
import tasks
import server/scenarios { TestClient }
import ../share/plants { Supply }
import ./answers
import ./counters
import ./helpers/deals { counter, draft, make_offer, march }
import ./helpers/market { Nursery, listed, new_buyer, new_nursery, stock }
import ./inbox
import ./listings
import ./main { play }
import ./state { Verdict }

// The trays of pansies, sage and roses in each offer, out of 40, 20 and 9. Some pairs take the very
// last tray, and others are one short of a single plant.
const wanted: [[Int; 3]; 4] = [[0, 10, 5], [30, 0, 4], [10, 11, 1], [11, 9, 0]]

// The same for each offer's counter-offer.
const proposed: [[Int; 3]; 4] = [[0, 9, 4], [29, 11, 5], [10, 0, 9], [40, 0, 0]]

type Move = send | accept | decline | withdraw

type OfferNumber = Int where 0 <= it < 4

// The old form raises the price of roses. It was opened before any sale, so it still says 9 trays.
// The forms that rename the sage and change it back both say 20.
type Step =
  | accept(OfferNumber)
  | decline(OfferNumber)
  | withdraw(OfferNumber)
  | counter(OfferNumber, Move)
  | save_old_form
  | rename_sage
  | change_sage_back
  | count_stock
  | look_at(OfferNumber)

type Answer = done | refused | left(List<Int>) | outcome(Verdict?) | counter_outcome(Verdict?)

data Ledger {
  left: List<Int> = [40, 20, 9],
  verdicts: List<Verdict?> = [none, none, none, none],
  counter_verdicts: List<Verdict?> = [none, none, none, none],
  is_repriced: Bool = false,
  is_renamed: Bool = false,
}

fn Ledger.answer(edit self, step: Step) -> Answer {
  match step {
    :accept(offer) => {
      if @verdicts[offer] is not none { return :refused }
      @left = @left_after(wanted[offer]) else return :refused
      @close(offer, :accepted)
    }
    :decline(offer) => @close(offer, :declined)
    :withdraw(offer) => @close(offer, :withdrawn)
    :counter(offer, :send) => {
      if @left_after(proposed[offer]) is none { return :refused }
      @close(offer, :countered)
    }
    :counter(offer, move) => {
      if @verdicts[offer] != :countered or @counter_verdicts[offer] is not none { return :refused }
      if move is :accept { @left = @left_after(proposed[offer]) else return :refused }
      @counter_verdicts[offer] = match move {
        :accept => :accepted
        :decline => :declined
        else => :withdrawn
      }

      :done
    }
    :save_old_form => {
      if @is_repriced or @left[2] != 9 { return :refused }
      @is_repriced = true
      :done
    }
    :rename_sage | :change_sage_back => {
      if @is_renamed == (step is :rename_sage) or @left[1] != 20 { return :refused }
      @is_renamed = step is :rename_sage
      :done
    }
    :count_stock => :left(@left)
    :look_at(offer) if @verdicts[offer] == :countered => :counter_outcome(@counter_verdicts[offer])
    :look_at(offer) => :outcome(@verdicts[offer])
  }
}

// This is none if those trays can't be sold.
fn Ledger.left_after(self, trays: [Int]) -> List<Int>? {
  after = List.filled_by(3, plant => @left[plant] - trays[plant])
  if after.any(count => count < 0) or (@is_renamed and trays[1] > 0) { none } else { after }
}

fn Ledger.close(edit self, offer: OfferNumber, verdict: Verdict) -> Answer {
  if @verdicts[offer] is not none { return :refused }
  @verdicts[offer] = verdict
  :done
}

// Bea and Bo take turns to make the offers.
data Market {
  nursery: Nursery,
  buyers: List<TestClient>,
  ids: List<Text>,
  drafts: List<Order>,
  old_form: Edit<Supply>,
  sage: Supply,
  thyme: Supply,
}

fn new_market() -> Market {
  nursery = new_nursery()
  buyers: List<TestClient> = [new_buyer("Bea"), new_buyer("Bo")]
  plants = [copy nursery.pansy, copy nursery.sage, copy nursery.rose]
  ids = List.filled_by(4, offer => {
    picks = List.filled_by(3, plant => (plants[plant], wanted[offer][plant]))
    make_offer(nursery, buyers[offer % 2], picks)
  })

  drafts = List.filled_by(4, offer => {
    draft(nursery, ids[offer], List.filled_by(3, plant => (plants[plant], proposed[offer][plant])))
  })

  was = Supply { plant: listed(nursery.gil, nursery.rose).plant, stock: 9 }
  var dearer = copy was
  dearer.plant.price = 50
  sage = Supply { plant: listed(nursery.gil, nursery.sage).plant, stock: 20 }
  var thyme = copy sage
  thyme.plant.name = "Thyme"
  Market { nursery, buyers, ids, drafts, old_form: Edit.of(was, dearer), sage, thyme }
}

fn Market.answer(self, step: Step) -> Answer {
  gil = @nursery.gil
  reply = match step {
    :accept(offer) => gil.post_call(Server.answers.accept(@ids[offer], ""))
    :decline(offer) => gil.post_call(Server.answers.decline(@ids[offer], ""))
    :withdraw(offer) => @buyers[offer % 2].post_call(Server.answers.withdraw(@ids[offer]))
    :counter(offer, :send) =>
      gil.post_call(Server.counters.send(@ids[offer], Seen.of(@drafts[offer]), march(12), ""))
    :counter(offer, move) => {
      buyer = @buyers[offer % 2]
      id = buyer.send(Server.inbox.one(@ids[offer])).outcome?.counter_id else return :refused
      match move {
        :accept => buyer.post_call(Server.answers.accept(id, ""))
        :decline => buyer.post_call(Server.answers.decline(id, ""))
        else => gil.post_call(Server.answers.withdraw(id))
      }
    }
    :save_old_form => gil.post_call(Server.listings.update(@nursery.rose, @old_form))
    :rename_sage => gil.post_call(Server.listings.update(@nursery.sage, Edit.of(@sage, @thyme)))
    :change_sage_back =>
      gil.post_call(Server.listings.update(@nursery.sage, Edit.of(@thyme, @sage)))
    :count_stock => return :left(stock(@nursery))
    :look_at(offer) => {
      buyer = @buyers[offer % 2]
      outcome = buyer.send(Server.inbox.one(@ids[offer])).outcome
      id = outcome?.counter_id else return :outcome(outcome?.verdict)
      return :counter_outcome(buyer.send(Server.inbox.one(id)).outcome?.verdict)
    }
  }

  match reply.status() {
    200 => :done
    400 => :refused
    else => panic("a call got {reply.status()}")
  }
}

// Each caller takes their steps in order, while the others take theirs. Then it's all read back.
fn race(callers: [[Step; 3]]) {
  market = new_market()
  pace = Timing { gaps: [0s, 0s, 1ms, 5ms] }
  var records = tasks.map(callers, steps => {
    steps.map(step => concurrency_check.call(step, pace, it => market.answer(it)))
  })

  read_back: [Step] = [:count_stock, :look_at(0), :look_at(1), :look_at(2), :look_at(3)]
  records.push(read_back.map(step => concurrency_check.call(step, pace, it => market.answer(it))))

  made = concurrency_check.merge(records)
  expect made.all(call => call.result is not none)
  unexplained = concurrency_check.find_violation(Ledger {}, made, (edit ledger, call) => {
    call.result == ledger.answer(call.request)
  })

  expect unexplained.map(call => (call.request, call.result)) is none
}

test "any calls that three people make at once agree with a ledger" (callers: [[Step; 3]; 3])
    with scenarios {
  set_time_limit(2m)
  play(() => race(callers))
}

test "every offer is accepted at once, twice over, while an old form is saved" (_order: u32)
    with scenarios {
  set_time_limit(2m)
  play(() => race([
    [:accept(0), :accept(3), :count_stock],
    [:accept(1), :accept(2), :count_stock],
    [:accept(2), :accept(1), :withdraw(0)],
    [:accept(3), :accept(0), :withdraw(1)],
    [:save_old_form, :count_stock, :save_old_form],
  ]))
}

// The first test seldom gets as far as answering a counter-offer.
test "counter-offers that are sent and answered amid any other calls agree with a ledger" (
  offers: [OfferNumber; 2],
  moves: [Move; 2],
  others: [Step; 5],
) with scenarios {
  set_time_limit(2m)
  (one, two) = (offers[0], offers[1])
  play(() => race([
    [:counter(one, :send), :counter(one, :accept), :counter(two, moves[0])],
    [:counter(two, :send), :counter(two, :accept), :counter(one, moves[1])],
    [others[0], others[1], others[2]],
    [others[3], :accept(one), others[4]],
  ]))
}
