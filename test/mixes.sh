#!/bin/sh
# Releases one order system, which makes every call, with many mixes of message, key, mailbox and
# label. Each number stands for a mix, and any that are given as arguments replace the usual ones.
#
# With --claim first, the program has a claim of its own, so stet proves the package's claims too.
set -eu

claim=
if [ "${1:-}" = --claim ]; then
  claim='claim first != second'
  shift
fi

# Each line has a type and then its values. No two tables' lengths have a common factor, nor has any
# with the three shapes of message, so every mix has a number.
keys='linux | mac | windows; :mac; :linux
Text; "A"; "B"
Bool; true; false
Int?; 7; none
a | b | c | d | e | f | g | h | i | j; :g; :a
Int; 1; 2
(Text, Int); ("A", 1); ("A", 2)
Site; Site { town: "York", floor: 1 }; Site { town: "York", floor: 2 }
guest | member(Int) | firm(Text); :guest; :firm("A")
u8; 0; 255
[u8;16]; [0;16]; [1;16]
Text?; none; "A"
left | right; :left; :right'

mailboxes='payments | parcels | couriers; :payments; :parcels; :couriers
Int; 0; 1; 2
Text; "payments"; "parcels"; "couriers"
desk | depot(Int); :desk; :depot(1); :depot(2)
p | q | r | s | t | u; :p; :q; :r'

labels='Text; "ship"
ship | restock; :ship
Int; 0
Site; Site { town: "Leeds", floor: 0 }'

record='
data Event { to: Inbox, order: Order?, amount: Int = 0 }

Event is Message {
  fn mailbox(self) -> Inbox { @to }
  fn match_key(self) -> Order? { @order }
}

fn payment(take order: Order) -> Event { Event { to: payments, order: some(order) } }
fn parcel(take order: Order) -> Event { Event { to: parcels, order: some(order) } }
fn courier() -> Event { Event { to: couriers, order: none } }
fn change(edit event: Event) { event.amount = 90 }
'

# Takes any further cases, and their arms in `mailbox` and in `match_key`.
variant() {
  cat <<END
data Payment { order: Order, cents: Int = 80 }
data Parcel { order: Order, address: Text = "Leeds", weight: F64 = 1.5 }
type Event = payment(Payment) | parcel(Parcel) | courier(Text) ${1:-}

Event is Message {
  fn mailbox(self) -> Inbox {
    match self {
      :payment(_) => payments
      :parcel(_) => parcels
      :courier(_) => couriers
      ${2:-}
    }
  }

  fn match_key(self) -> Order? {
    match self {
      :payment(paid) => some(paid.order)
      :parcel(packed) => some(packed.order)
      :courier(_) => none
      ${3:-}
    }
  }
}

fn payment(take order: Order) -> Event { :payment(Payment { order }) }
fn parcel(take order: Order) -> Event { :parcel(Parcel { order }) }
fn courier() -> Event { :courier("Al") }
fn change(edit event: Event) { if edit event is :parcel(packed) { packed.address = "York" } }
END
}

message() {
  case $((mix % 3)) in
    0) echo "$record" ;;
    1) variant ;;
    2) variant '| refund(Order, List<Int>) | recall(Order) | audit(Map<Text, F64>) | tick' \
      ':refund(_, _) | :audit(_) => payments; :recall(_) => parcels; :tick => couriers' \
      ':refund(order, _) | :recall(order) => some(order); :audit(_) | :tick => none' ;;
  esac
}

# Takes a table, and names for the type and the values in this mix's line of it.
declare_from() {
  echo "$1" | awk -F '; ' -v mix="$mix" -v names="$2" '
    { lines[NR - 1] = $0 }
    END {
      $0 = lines[mix % NR]
      split(names, name, " ")
      print "type " name[1] " = " $1
      for (i = 2; i <= NF; i++) print "const " name[i] ": " name[1] " = " $i
    }
  '
}

program() {
  cat <<END
import local/joins { Joins, KeyedReaction, Message, Reaction }

data Site { town: Text, floor: Int }
$(declare_from "$keys" 'Order first second')
$(declare_from "$mailboxes" 'Inbox payments parcels couriers')
$(declare_from "$labels" 'Label label')
$(message)
$claim

fn main() {
  var orders = Joins<Label, Event>.with_keys([
    KeyedReaction { label, mailboxes: [:matched(payments), :matched(parcels), :unmatched(couriers)] },
  ])

  for event in [payment(first), parcel(second), courier(), parcel(first), courier()] {
    Console.print("a send fires with {orders.send(event)?.messages.size else 0} messages")
  }

  Console.print("{orders.amend(parcels, second, change)} amended for the second order")
  Console.print("{orders.amend(parcels, first, change)} amended for the first order")
  Console.print("{orders.waiting_count(payments)} waiting in payments")
  Console.print("{orders.waiting(couriers).size} waiting in couriers")
  Console.print("{orders.waiting_count_with_key(parcels, first)} in parcels for the first order")
  Console.print("{orders.waiting_with_key(parcels, second).size} in parcels for the second order")
  Console.print("{orders.withdraw(second).size} withdrawn for the second order")
  Console.print("{orders.into_waiting().size} left at the end")

  var unmatched = Joins<Label, Event>.new([Reaction { label, mailboxes: [parcels] }])
  Console.print("unmatched, a send fires with {unmatched.send(parcel(first))?.messages.size else 0}")
}
END
}

# The fourth send ships the first order. That leaves the second's parcel, and then another courier.
expected='a send fires with 0 messages
a send fires with 0 messages
a send fires with 0 messages
a send fires with 3 messages
a send fires with 0 messages
1 amended for the second order
0 amended for the first order
0 waiting in payments
1 waiting in couriers
0 in parcels for the first order
1 in parcels for the second order
1 withdrawn for the second order
1 left at the end
unmatched, a send fires with 1'

fail_mix() {
  printf '%s\n' "$(program)" "mix $mix $1" >&2
  exit 1
}

. test/user_project.sh
enter_new_project

for mix in ${*:-$(seq 0 12)}; do
  program > src/main.stet
  stet release || fail_mix "can't be released"
  [ "$(out/main)" = "$expected" ] || fail_mix "gives the wrong answers"

  # A proof that's searched for again may be missed for some mix that isn't tried here.
  if [ -z "$claim" ] && stet prove -v 2>&1 | grep '^deps/local.joins/.*proved'; then
    fail_mix "asks for no proof, but has to prove the package's claims"
  fi
done
