// Tells whether another tab has the same polder open. Each tab leaves a mark in storage, so that
// one that's asleep counts too. The marks have a key each, since tabs may open or close all at
// once.
import codec
import json
import page { Storage }
import sha256
import storage

import ../rules/plan { Plan }

const prefix = "open/"

var own_key = "{prefix}{page.uuid()}"
var other_marks = List<Text>()

// This stands for the open plan. It's none while the page has been left, when it has nothing open.
var own_mark: Text? = none

pub live shares_polder = @own_mark is some(mark) and @other_marks.has(mark)

// Nothing reads this. Declaring it starts the watch, which lasts as long as the page.
live watcher = storage.watch(prefix, on.outside_change: sync_marks())

pub fn mark_as_open(plan: Plan) {
  @own_mark = codec.hex(sha256.sha256(json.encode(plan)))
  sync_marks()
}

// This tab's mark is written even if it hasn't changed, since a duplicated tab may have erased it.
pub fn sync_marks() {
  if @own_mark is some(mark) { _ = Storage.set(:local, @own_key, mark) }
  @other_marks = read_other_marks()
}

// A page that crashed, or was put away to save memory, couldn't erase its mark, so the tab's next
// page does. A duplicated tab can't tell that the original is still there, and erases its mark too.
pub fn arrive(plan: Plan) {
  if Storage.get(:session, "mark") is some(earlier_key) { erase_mark(earlier_key) }
  _ = Storage.set(:session, "mark", @own_key)
  mark_as_open(plan)
}

pub fn leave() {
  @own_mark = none
  erase_mark(@own_key)
}

fn erase_mark(key: Str) { _ = Storage.set(:local, key, none) }

fn read_other_marks() -> List<Text> {
  Storage.keys(:local)
    .filter(key => key.starts_with(prefix) and key != @own_key)
    .filter_map(key => Storage.get(:local, key))
}
