#!/bin/sh
# Releases a separate program that uses the queue and has a claim of its own, which makes Stet prove
# the queue's claims again for that program's types. Then it checks what the program prints.
#
# Usage, from the package's folder: release_caller.sh board|every_call TYPE HIGH LOW
# The program's priorities have that type, and HIGH and LOW are two of them.
set -eu

calls=$1 type=$2 high=$3 low=$4
package=$PWD
scratch=$(mktemp -d)
trap 'rm -rf "$scratch"' EXIT

case $calls in
  board)
    more_calls=''
    expected='Ben Cho Ada'
    ;;
  every_call)
    more_calls='
  queue.add_or_update("Dev", high, "cough")
  queue.reprioritise("Ben", high)
  queue.change_key("Cho", "Zoe")
  if queue.peek() is some(entry) { Console.print(entry.key) }
  if queue.get("Zoe") is some(entry) { Console.print(entry.payload) }
  if queue.place_in_line("Ben") is some(ahead) { Console.print("{ahead}") }
  if queue.has("Dev") and not queue.is_empty() { Console.print("{queue.size()}") }
  queue.reprioritise_all(_ => copy low)
  if queue.pop() is some(entry) { Console.print(entry.key) }
  if queue.cancel("Dev") is some(entry) { Console.print(entry.key) }
  for entry in queue.cancel_where(view => view.payload == "rash") { Console.print(entry.key) }
  _ = queue.cancel_where(view => view.key[view.key.size - 1] == 0)  // Its index has a guard.
  var asked = 0
  queue.reprioritise_all(_ => {
    asked += 1
    copy high
  })

  _ = queue.cancel_where(_ => {
    asked += 1
    asked == 1
  })

  for entry in queue.by_arrival() { Console.print(entry.key) }'
    expected='Ben Cho Ada Zoe rash 2 4 Ada Dev Zoe Ben'
    ;;
esac

cd "$scratch"
stet new app tool empty >log 2>&1 || { cat log; exit 1; }
cd app
stet add "$package" my/keyedqueue >../log 2>&1 || { cat ../log; exit 1; }
cat >src/main.stet <<END
import my/keyedqueue { KeyedQueue }

pub data Urgency { levels: List<Int> }
Urgency is Ordered

fn larger(a: Int, b: Int) -> Int {
  claim result >= a

  max(a, b)
}

fn main() {
  high: $type = $high
  low: $type = $low
  var queue = KeyedQueue<Text, $type, Text>.new()
  queue.add("Ada", high, "headache")
  queue.add("Ben", low, "broken wrist")
  queue.add("Cho", low, "rash")
  for entry in queue.first_entries(larger(3, 2)) { Console.print(entry.key) }$more_calls
}
END

echo "Releasing $calls with $type"
stet release >../log 2>&1 || { cat ../log; exit 1; }
out/main >../printed
printf '%s\n' $expected | diff - ../printed
