// One mailbox's messages, oldest first, with an index by key.

import sorted { Entry, SortedMap }
import ./joins { Message, with_key, without_key }
import ./shrinking_map { ShrinkingMap }

// A message with a key may leave from the middle, so it's filed under a serial, and later messages
// get higher ones. So is any that arrives behind one. Without keys, only `plain` is ever used.
pub type Queue<M: Message> {
  plain: Deque<M>,  // These are all older than the numbered ones.
  numbered: SortedMap<Int, M>,
  serials: ShrinkingMap<M.MatchKey, Deque<Int>>,
}
  claim @numbered.is_valid()
  claim every message in @plain.items() { message.match_key() is none }

  // The index has just each key's messages, in order, and keeps nothing for a key that has gone.
  claim every key: M.MatchKey {
    indexed(@serials, key) == serials_among(@numbered.entries(), key)
  }
  claim every _, serials in @serials.entries { serials.size > 0 }

pub fn Queue.new() -> Queue<M> {
  claim result.items().size == 0

  Queue { plain: Deque(), numbered: SortedMap.new(), serials: ShrinkingMap.new() }
}

pub fn Queue.push(edit self, take message: M, edit next_serial: Int) {
  proved require every entry in @entries() { entry.key < next_serial }
  claim identical(@items(), (old self).items() + [old message])

  if message.match_key() is some(key) {
    @serials.entries.get_or_insert(key, Deque()).push_back(next_serial)
  } else if @numbered.is_empty() {
    @plain.push_back(message)
    return
  }

  _ = @numbered.put(next_serial, message)
  next_serial += 1
}

pub fn Queue.take_oldest(edit self) -> M {
  proved require @items().size > 0
  claim identical([result] + @items(), (old self).items())

  if @plain.pop_front() is some(message) { return message }
  oldest = @numbered.pop_first() else panic("the queue has a message")
  if oldest.value.match_key() is some(key) { _ = take_serial(edit @serials, key) }
  oldest.value
}

// Returns the key's oldest message, with its serial.
pub fn Queue.take_with_key(edit self, key: M.MatchKey) -> Entry<Int, M> {
  proved require with_key(@items(), key).size > 0

  serial = take_serial(edit @serials, key)
  message = @numbered.remove(serial) else panic("the index has only waiting messages")
  Entry { key: serial, value: message }
}

pub fn Queue.withdraw(edit self, key: M.MatchKey) -> List<Entry<Int, M>> {
  claim identical(result.map(entry => entry.value), with_key((old self).items(), key))
  claim identical(@items(), without_key((old self).items(), key))

  var withdrawn = List<Entry<Int, M>>()
  for _ in 0..@count_with_key(key) { withdrawn.push(@take_with_key(key)) }
  withdrawn
}

// Removes a key's oldest serial from the index.
fn take_serial<K: Key + Copy + Owned>(edit index: ShrinkingMap<K, Deque<Int>>, key: K) -> Int {
  edit serials = index.entries.get(key) else panic("a waiting message's key is in the index")
  serial = serials.pop_front() else panic("a key in the index has a message")
  if serials.is_empty() { _ = index.remove(key) }
  serial
}

pub fn Queue.count(self) -> Size {
  claim result == @items().size

  @plain.size + @numbered.size
}

pub fn Queue.count_with_key(self, key: M.MatchKey) -> Size {
  claim result == with_key(@items(), key).size

  @serials.entries.get(key)?.size else 0
}

pub fn Queue.oldest_serial(self, key: M.MatchKey) -> Int? {
  try (try @serials.entries.get(key)).first()
}

pub fn Queue.list<M: Message + Copy>(self) -> List<M> {
  claim identical(result, @items())

  @plain.map(message => message) + @numbered.values()
}

pub fn Queue.list_with_key<M: Message + Copy>(self, key: M.MatchKey) -> List<M> {
  claim identical(result, with_key(@items(), key))

  serials = @serials.entries.get(key) else return []
  serials.map(serial => @numbered.get(serial) else panic("the index has only waiting messages"))
}

pub fn Queue.into_list(take self) -> List<M> {
  claim identical(result, (old self).items())

  var messages = (take @plain).into_list(), rest = take @numbered
  while rest.pop_first() is some(entry) { messages.push(entry.value) }
  messages
}

// The claims above are written in terms of these definitions, which are never compiled.

pub spec fn Queue.items(self) -> [M] { @plain.items() + @entries().map(entry => entry.value) }

// The numbered messages, with their serials. Every message that has a key is among them.
pub spec fn Queue.entries(self) -> [Entry<Int, M>] { @numbered.entries() }

spec fn serials_among<M: Message>(entries: [Entry<Int, M>], key: M.MatchKey) -> [Int] {
  entries.filter(entry => entry.value.match_key() == key).map(entry => entry.key)
}

spec fn indexed<K: Key + Copy + Owned>(index: ShrinkingMap<K, Deque<Int>>, key: K) -> [Int] {
  if index.entries.get(key) is some(serials) { serials.items() } else { [] }
}
