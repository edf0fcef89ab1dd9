// Several people act on the same stock at once. Whatever they're told has to be what a plain ledger
// would have said, had their calls come one at a time.
import calls { Edit }
import concurrency_check { Timing }
import tasks
import server/scenarios { TestClient }
import ../share/plants { Supply }
import ./answers { stock }
import ./businesses { new_buyer }
import ./inbox
import ./listings { listed }
import ./main { play }
import ./offers { make_offer }
import ./picks { Nursery, open_nursery }
import ./state { Verdict }

// The trays of pansies, sage and roses in each offer, out of 40, 20 and 9. Some pairs take the very
// last tray, and others are one short of a single plant.
const wanted: [[Int; 3]; 4] = [[0, 10, 5], [30, 0, 4], [10, 11, 1], [11, 9, 0]]

type OfferNumber = Int where 0 <= it < 4

// The old form raises the price of roses. It was opened before any sale, so it still says 9 trays.
// The forms that rename the sage and change it back both say 20.
type Step =
  | accept(OfferNumber)
  | decline(OfferNumber)
  | withdraw(OfferNumber)
  | save_old_form
  | rename_sage
  | change_sage_back
  | count_stock
  | look_at(OfferNumber)

type Answer = done | refused | left(List<Int>) | outcome(Verdict?)

data Ledger {
  left: List<Int> = [40, 20, 9],
  verdicts: List<Verdict?> = [none, none, none, none],
  is_repriced: Bool = false,
  is_renamed: Bool = false,
}

fn Ledger.answer(edit self, step: Step) -> Answer {
  match step {
    :accept(offer) => {
      after = List.filled_by(3, plant => @left[plant] - wanted[offer][plant])
      if @verdicts[offer] is not none or after.any(trays => trays < 0) { return :refused }
      if @is_renamed and wanted[offer][1] > 0 { return :refused }
      @left = after
      @close(offer, :accepted)
    }
    :decline(offer) => @close(offer, :declined)
    :withdraw(offer) => @close(offer, :withdrawn)
    :save_old_form => {
      if @is_repriced or @left[2] != 9 { return :refused }
      @is_repriced = true
      :done
    }
    :rename_sage | :change_sage_back => {
      if @is_renamed == (step is :rename_sage) or @left[1] != 20 { return :refused }
      @is_renamed = step is :rename_sage
      :done
    }
    :count_stock => :left(@left)
    :look_at(offer) => :outcome(@verdicts[offer])
  }
}

fn Ledger.close(edit self, offer: OfferNumber, verdict: Verdict) -> Answer {
  if @verdicts[offer] is not none { return :refused }
  @verdicts[offer] = verdict
  :done
}

// Bea and Bo take turns to make the offers.
data Market {
  nursery: Nursery,
  buyers: List<TestClient>,
  ids: List<Text>,
  old_form: Edit<Supply>,
  sage: Supply,
  thyme: Supply,
}

fn open_market() -> Market {
  nursery = open_nursery()
  buyers: List<TestClient> = [new_buyer("Bea"), new_buyer("Bo")]
  plants = [copy nursery.pansy, copy nursery.sage, copy nursery.rose]
  ids = List.filled_by(4, offer => {
    picks = List.filled_by(3, plant => (plants[plant], wanted[offer][plant]))
    make_offer(nursery, buyers[offer % 2], picks)
  })

  was = Supply { plant: listed(nursery.gil, nursery.rose).plant, stock: 9 }
  var dearer = copy was
  dearer.plant.price = 50
  sage = Supply { plant: listed(nursery.gil, nursery.sage).plant, stock: 20 }
  var thyme = copy sage
  thyme.plant.name = "Thyme"
  Market { nursery, buyers, ids, old_form: Edit.of(was, dearer), sage, thyme }
}

fn Market.answer(self, step: Step) -> Answer {
  gil = @nursery.gil
  reply = match step {
    :accept(offer) => gil.post_call(Server.answers.accept(@ids[offer], ""))
    :decline(offer) => gil.post_call(Server.answers.decline(@ids[offer], ""))
    :withdraw(offer) => @buyers[offer % 2].post_call(Server.answers.withdraw(@ids[offer]))
    :save_old_form => gil.post_call(Server.listings.update(@nursery.rose, @old_form))
    :rename_sage => gil.post_call(Server.listings.update(@nursery.sage, Edit.of(@sage, @thyme)))
    :change_sage_back =>
      gil.post_call(Server.listings.update(@nursery.sage, Edit.of(@thyme, @sage)))
    :count_stock => return :left(stock(@nursery))
    :look_at(offer) => {
      return :outcome(@buyers[offer % 2].send(Server.inbox.one(@ids[offer])).outcome?.verdict)
    }
  }

  match reply.status() {
    200 => :done
    400 => :refused
    else => panic("a call got {reply.status()}")
  }
}

// Each caller takes their steps in order, while the others take theirs. Then it's all read back.
fn race(callers: [[Step; 3]]) {
  market = open_market()
  pace = Timing { gaps: [0s, 0s, 1ms, 5ms] }
  var records = tasks.map(callers, steps => {
    steps.map(step => concurrency_check.call(step, pace, it => market.answer(it)))
  })

  read_back: [Step] = [:count_stock, :look_at(0), :look_at(1), :look_at(2), :look_at(3)]
  records.push(read_back.map(step => concurrency_check.call(step, pace, it => market.answer(it))))

  made = concurrency_check.merge(records)
  expect made.all(call => call.result is not none)
  unexplained = concurrency_check.find_violation(Ledger {}, made, (edit ledger, call) => {
    call.result == ledger.answer(call.request)
  })

  expect unexplained.map(call => (call.request, call.result)) is none
}

test "any calls that three people make at once agree with a ledger" (callers: [[Step; 3]; 3])
    with scenarios {
  set_time_limit(2m)
  play(() => race(callers))
}

test "every offer is accepted at once, twice over, while an old form is saved" (_order: u32)
    with scenarios {
  set_time_limit(2m)
  play(() => race([
    [:accept(0), :accept(3), :count_stock],
    [:accept(1), :accept(2), :count_stock],
    [:accept(2), :accept(1), :withdraw(0)],
    [:accept(3), :accept(0), :withdraw(1)],
    [:save_old_form, :count_stock, :save_old_form],
  ]))
}
