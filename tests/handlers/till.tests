// A handler that does all of its work in one step, with a choice of flaws.

import sendtwice { Call, Handler, Request, State, Step }

pub type Order = pay(Int) | move_to(Text)

pub type Flaw =
  | sound
  | ignores_keys
  | remembers_only_the_latest
  | says_already_done
  | refuses_exact_copies
  | mails_each_copy
  | counts_each_copy
  | spins_on_a_copy
  | stores_each_copy
  | forgets_after_one_copy
  | ignores_contents
  | compares_only_the_kind
  | refuses_after_the_work
  | forgets_on_refusing

data Receipt { order: Order, reply: Text, expires: Duration }

pub type Till {
  flaw: Flaw,
  memory: Duration,
  paid: Int = 0,
  address: Text = "",
  last_number: Int = 0,
  receipts: Map<Text, Receipt> = Map(),
}

pub fn Till.new(flaw: Flaw, memory: Duration = 24h) -> Till { Till { flaw, memory } }

pub Till is Handler {
  Body = Order
  Reply = Text
  Effect = Text
  Stage = Int

  first_stage = 0

  fn step(edit self, edit call: Call<Order, Text>, _stage: Int) -> Step<Int, Text> {
    if @flaw != :ignores_keys
        and @receipts.get(call.key) is some(receipt)
        and call.now < receipt.expires {
      return @answer_again(edit call, receipt)
    }

    @apply(edit call)
    @last_number += 1
    reply = "receipt {@last_number}"
    if @flaw == :remembers_only_the_latest { @receipts.clear() }
    @receipts[call.key] = Receipt { order: call.body, reply, expires: call.now + @memory }
    :reply(reply)
  }

  fn state(self) -> State { Map.of_pairs([("paid", "{@paid}"), ("address", @address)]) }
}

fn Till.apply(edit self, edit call: Call<Order, Text>) {
  match call.body {
    :pay(cents) => {
      @paid += cents
      call.emit("charge {cents}")
    }
    :move_to(address) => @address = address
  }
}

fn Till.answer_again(edit self, edit call: Call<Order, Text>, receipt: Receipt) -> Step<Int, Text> {
  if @sees_a_difference(receipt.order, call.body) {
    if @flaw == :refuses_after_the_work { @apply(edit call) }
    if @flaw == :forgets_on_refusing { _ = @receipts.swap_remove(call.key) }
    return :refuse
  }

  match @flaw {
    :says_already_done => return :reply("already done")
    :refuses_exact_copies => return :refuse
    :spins_on_a_copy => return :next(1)
    :mails_each_copy => call.emit("mail")
    :counts_each_copy => @last_number += 1
    :stores_each_copy => if call.body is :move_to(address) { @address = address }
    :forgets_after_one_copy => _ = @receipts.swap_remove(call.key)
    else => {}
  }

  :reply(receipt.reply)
}

fn Till.sees_a_difference(self, first: Order, second: Order) -> Bool {
  match @flaw {
    :ignores_contents => false
    :compares_only_the_kind => (first is :pay(_)) != (second is :pay(_))
    else => first != second
  }
}

// Two payments that look alike, and two changes of address.
pub const day: List<Request<Order>> = [
  Request { key: "a", body: :pay(5) },
  Request { key: "b", body: :move_to("Oak St") },
  Request { key: "c", body: :pay(5) },
  Request { key: "d", body: :move_to("Elm St") },
]
