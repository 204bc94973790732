// A shop that prices orders, with the calls that a compiler would add written out by hand.
//
// With no arguments, it shows the codes that some customers see. Given a code, it's the support
// desk.
import callchain { CallGraph, Encoder, FunctionId, Plan, SiteId, Step }

// The functions and the call sites, in the order that they're added to the graph.
type Function = main | checkout | price | unpack | pay | card | voucher | refuse

table Site     | caller: Function | callee: Function | label: Str {
  checking_out | :main            | :checkout        | "main.src:8"
  pricing      | :checkout        | :price           | "checkout.src:14"
  paying       | :checkout        | :pay             | "checkout.src:15"
  unpacking    | :price           | :unpack          | "price.src:21"
  sold_out     | :price           | :refuse          | "price.src:25"
  pricing_part | :unpack          | :price           | "price.src:33"
  declined     | :card            | :refuse          | "card.src:52"
  expired      | :voucher         | :refuse          | "voucher.src:7"
}

// This one is indirect, and is added last. Vouchers come from a plug-in, so it only expects cards.
const charging = SiteId(Site.all.size)

// The plan and the steps are worked out at build time, so each direct call adds a constant.
const plan = make_plan()
const steps: List<Step> = Site.all.map(site => plan.step(SiteId(Int(site))))

inline fn step(site: Site) -> Step { steps[Int(site)] }
fn id(function: Function) -> FunctionId { FunctionId(Int(function)) }

fn make_plan() -> Plan {
  var graph = CallGraph.new()
  for function in Function.all { _ = graph.add_function(function.name) }
  for site in Site.all {
    _ = graph.add_call(id(site.caller), id(site.callee), site.label)
  }

  _ = graph.add_indirect_call(id(:pay), [id(:card)], "pay.src:40")
  Plan.new(graph, [id(:main)]) catch e { panic("{e}") }
}

// The product is in this many gift boxes, one inside the other.
data Item { boxes: Int, is_in_stock: Bool }
type Payment = card | voucher
data Order { customer: Text, item: Item, payment: Payment }
data Refused { code: Text }

// If the callee fails, `leave` is skipped, and whoever catches the failure unwinds.
inline fn call(edit chain: Encoder, taken: Step, callee: fn(edit Encoder) fails Refused)
    fails Refused {
  chain.enter(taken)
  callee(edit chain)
  chain.leave(taken)
}

fn checkout(edit chain: Encoder, order: Order) {
  call(edit chain, step(:pricing), (edit inner) => price(edit inner, order.item))
  call(edit chain, step(:paying), (edit inner) => pay(edit inner, order.payment))
}

fn price(edit chain: Encoder, item: Item) fails Refused {
  if item.boxes > 0 {
    // allow(may-not-terminate): Each trip opens one of the boxes.
    call(edit chain, step(:unpacking), (edit inner) => unpack(edit inner, item))
  } else if not item.is_in_stock {
    call(edit chain, step(:sold_out), (edit inner) => refuse(inner))
  }
}

fn unpack(edit chain: Encoder, item: Item) fails Refused {
  part = Item { ..item, boxes: item.boxes - 1 }
  call(edit chain, step(:pricing_part), (edit inner) => price(edit inner, part))
}

fn pay(edit chain: Encoder, payment: Payment) {
  charge = plan.step_to(charging, id(if payment == :card { :card } else { :voucher }))
  call(edit chain, charge, (edit inner) => match payment {
    :card => card(edit inner)
    :voucher => voucher(edit inner)
  })
}

fn card(edit chain: Encoder) {
  call(edit chain, step(:declined), (edit inner) => refuse(inner))
}

fn voucher(edit chain: Encoder) {
  call(edit chain, step(:expired), (edit inner) => refuse(inner))
}

fn refuse(chain: Encoder) { fail Refused { code: plan.code(chain) } }

fn run_shop() {
  orders = [
    Order { customer: "Ann", item: Item { boxes: 0, is_in_stock: false }, payment: :card },
    Order { customer: "Bo", item: Item { boxes: 40, is_in_stock: false }, payment: :card },
    Order { customer: "Cy", item: Item { boxes: 2, is_in_stock: true }, payment: :card },
    Order { customer: "Di", item: Item { boxes: 0, is_in_stock: true }, payment: :voucher },
  ]

  var chain = plan.encoder(id(:main))
  mark = chain.mark()
  for order in orders {
    call(edit chain, step(:checking_out), (edit inner) => checkout(edit inner, order)) catch e {
      chain.unwind(mark)
      Console.print("Sorry, {order.customer}. Please call us, and quote {e.code}.")
    }
  }
}

fn main() {
  words = Env.args().map(arg => arg.utf8_lossy())
  if words.is_empty() {
    run_shop()
  } else {
    Console.print(plan.describe(plan.decode(words.join(" "))))
  }
}
