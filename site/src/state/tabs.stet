// Tells whether another tab has the same polder open. Each tab leaves a mark in storage, so that
// one that's asleep counts too. The marks have a key each, since tabs may open or close all at
// once.
import codec
import json
import page { Storage }
import sha256
import storage

import ../rules/plan { Plan }

const prefix = "open/"

var own_key = "{prefix}{page.uuid()}"
var own_mark = ""
var other_marks = List<Text>()
var is_here = false

pub live shares_polder = @other_marks.has(@own_mark)

live watcher = storage.watch(prefix, on.outside_change: exchange_marks())

pub fn mark_as_open(plan: Plan) {
  @own_mark = codec.hex(sha256.sha256(json.encode(plan)))
  exchange_marks()
}

pub fn exchange_marks() {
  _ = Storage.set(:local, @own_key, if @is_here { some(@own_mark[..]) } else { none })
  @other_marks = Storage.keys(:local)
    .filter(key => key.starts_with(prefix) and key != @own_key)
    .filter_map(key => Storage.get(:local, key))
}

// A page that crashed, or was put away to save memory, couldn't remove its mark, so the tab's next
// page does. A duplicated tab removes the original's, which then writes it again.
pub fn arrive(plan: Plan) {
  if Storage.get(:session, "mark") is some(earlier_key) {
    _ = Storage.set(:local, earlier_key, none)
  }

  _ = Storage.set(:session, "mark", @own_key)
  @is_here = true
  mark_as_open(plan)
}

pub fn leave() {
  @is_here = false
  exchange_marks()
}
