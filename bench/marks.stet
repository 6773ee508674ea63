// Times marks at their extremes. Each job should take time in line with its size.

import random
import ./numbered { numbered_homes }
import ./timing { measure }

const homes = 50_000

// Every home changes every day, and every day's mark is kept.
fn busy_days() {
  var volume = numbered_homes(homes, :one_file)
  var rng = random.new(1)
  var order = List.filled_by(homes, home => home)
  for first in 0..100 by 20 {
    measure(edit volume, "days {first} to {first + 19}", timed => {
      for day in first..first + 20 {
        timed.set_mark("{day}")
        rng.shuffle(edit order)
        for home in order { timed.write("/home/{home}/file", day) }
      }
    })
  }

  measure(edit volume, "a report since the first", timed => _ = timed.report("0", "/home"))
  measure(edit volume, "dropping them", timed => {
    for mark in timed.marks() { timed.drop_mark(mark) }
  })
}

type Order = oldest_first | newest_first | shuffled

fn many_marks(order: Order) {
  var volume = numbered_homes(homes, :one_file), rng = random.new(1)
  measure(edit volume, "a million marks, with a write after each", timed => {
    for mark in 0..1_000_000 {
      timed.set_mark("{mark}")
      timed.write("/home/{rng.below(homes)}/file", mark)
    }
  })

  var marks = volume.marks()
  match order {
    :oldest_first => {}
    :newest_first => marks.reverse()
    :shuffled => rng.shuffle(edit marks)
  }

  measure(edit volume, "dropping them, {order.name}", timed => {
    for mark in marks { timed.drop_mark(mark) }
  })
}

fn many_handovers() {
  var volume = numbered_homes(homes, :one_file)
  for file in 0..1_000_000 {
    path = "/home/{file % homes}/{file}"
    volume.write(path, file % 1000)
    volume.link(path, "/archive/{file}")
  }

  volume.set_mark("mon")
  measure(
    edit volume,
    "a removal that passes a million charges",
    timed => timed.remove_all("/home"),
  )
  measure(edit volume, "listing the handovers", timed => _ = timed.handovers("mon"))
}

fn main() {
  busy_days()
  for order in Order.all { many_marks(order) }
  many_handovers()
}
