// Where a table keeps its rows, as pages fill, empty and change their layouts.

import random
import ./ids { rows_per_page }
import ./pages { slot_of }
import ./rows { RowId, Swept, Table, store_of }
import ./tests/helpers { Shop, full_shop, row_counts, shop }

fn check_totals(s: Shop) {
  var count = 0
  s.orders.scan(s.total, (row, value) => {
    expect value == :int(Int(row)) and s.orders.get(row, s.total) == value
    count += 1
  })

  expect count == s.orders.size
}

test "rows are back at home after writes and sweeps of any size have upgraded them" {
  var s = full_shop()
  gift = s.orders.add_field("gift", :bool, :bool(false))
  (step, budget) = each((1, 1), (9, 1), (9, 100), (9, 5000))
  for id in 0..s.orders.size by step { s.orders.set(RowId(u32(id)), gift, :bool(true)) }
  while not s.orders.sweep(budget).is_done {}
  check_totals(s)
  expect store_of(s.orders).current.strays.size == 0
}

test "a page gives its memory back as its rows are removed" {
  var s = full_shop()
  for id in u32(1)..rows_per_page { s.orders.remove(RowId(id)) }
  check_totals(s)
  expect store_of(s.orders).page_state(0) is :addresses and s.orders.version_of(s.first) == 3
  s.orders.remove(s.first)
  check_totals(s)
  expect store_of(s.orders).pages.homes(0).bytes.is_empty()
    and store_of(s.orders).current.strays.size == 0
}

test "a table that's emptied and then changed can fill the rest of its page" {
  var s = shop()
  for row in [s.first, s.second] { s.orders.remove(row) }
  s.orders.drop_field(s.coupon)
  expect row_counts(s.orders) == [(4, 0)]
  for id in 2..2 * rows_per_page { _ = s.orders.insert([(s.total, :int(id))]) }
  check_totals(s)
}

fn page_versions(orders: Table) -> List<u32> {
  List.filled_by(
    store_of(orders).pages.count(),
    number => store_of(orders).pages.plan(u32(number)).version,
  )
}

// A sweep may rewrite only a few pages for its budget.
fn checked_sweep(edit orders: Table, budget: Size) -> Swept {
  before = page_versions(orders)
  swept = orders.sweep(budget)
  after = page_versions(orders)
  rewritten = List.filled_by(after.size, at => after[at] != before[at]).count(is_new => is_new)
  expect rewritten <= 2 + budget / 128
  swept
}

type Leaving = removed_at_once | removed_later | upgraded

// A sweep pays for a page by its residents, so it could rewrite any number of empty ones for free.
test "a sweep's budget bounds the pages that it rewrites, however their rows have left" {
  (leaving, staying) = (each(Leaving.all), each(0, 1, 127, 128))
  budget: Size = each(1, 300)
  var orders = Table.new()
  for id in 0..12 * rows_per_page {
    row = orders.insert([])
    if leaving is :removed_at_once and id % rows_per_page < rows_per_page - staying {
      orders.remove(row)
    }
  }

  gift = orders.add_field("gift", :bool, :bool(false))
  for id in u32(0)..12 * rows_per_page {
    if id % rows_per_page >= rows_per_page - staying { continue }
    if leaving is :removed_later { orders.remove(RowId(id)) }
    if leaving is :upgraded { orders.set(RowId(id), gift, :bool(true)) }
  }

  while not checked_sweep(edit orders, budget).is_done {}
}

// Every id, in order, shuffled, or going round the pages so that they all fill up together.
fn drawn_order(pages: Int, edit rng: random.Rng) -> List<RowId> {
  var all = List.filled_by(pages * rows_per_page, id => RowId(u32(id)))
  match rng.below(3) {
    0 => rng.shuffle(edit all)
    1 => all.sort_by(row => slot_of(u32(row)))
    else => {}
  }

  all
}

test "however rows were written, a finished sweep has brought them all home within its budget" {
  var orders = Table.new(), rng = random.new(u64(each(0..60)))
  all = drawn_order(8, edit rng)
  for _ in all { _ = orders.insert([]) }
  kept = [rows_per_page, rows_per_page * 3 / 4][rng.below(2)]
  for row in all.filter(each => slot_of(u32(each)) >= kept) { orders.remove(row) }

  versions = [2, 3, 4, 20][rng.below(4)]
  turns = all.filter(row => orders.has(row)).map(row => (row, rng.below(versions)))
  for turn in 0..versions {
    flag = orders.add_field("flag {turn}", :bool, :bool(false))
    for (row, own_turn) in turns {
      if own_turn == turn { orders.set(row, flag, :bool(true)) }
      if rng.below(3000) == 0 { _ = checked_sweep(edit orders, rng.below(300)) }
    }

    if rng.below(4) == 0 { orders = Table.load(orders.save()) }
  }

  budget = [1, 100, 1000][rng.below(3)]
  while not checked_sweep(edit orders, budget).is_done {}
  expect store_of(orders).current.strays.size == 0
  flags = orders.fields()
  for (row, turn) in turns { expect orders.get_bool(row, flags[turn].field) }
}
