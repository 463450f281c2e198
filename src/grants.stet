// Which personal fields each consumer may be sent.
import json { Json }
import server/store
import ./events { Fields }
import ./names { Consumer, FieldName, Traveler }

pub const max_fields = 100

pub type Grant = all | only(Set<FieldName>)

pub spec fn Grant.allows(self, name: FieldName) -> Bool {
  match self {
    :all => true
    :only(granted) => granted.has(name)
  }
}

// Keeps the granted fields, and the travelers who have any.
pub fn Grant.filter(self, take personal: Map<Traveler, Fields>) -> Map<Traveler, Fields> {
  claim every traveler: Traveler { @shows((old personal).get(traveler), result.get(traveler)) }

  if self is :only(granted) {
    for _, edit fields in personal { fields = fields.filter((name, _) => granted.has(name)) }
  }

  personal.retain((_, fields) => not fields.is_empty())

  // What's hidden doesn't count toward a page's size, so the page mustn't keep the room for it.
  personal.shrink_to_fit()
  personal
}

// Exactly the granted ones of a traveler's fields are shown. With none, nor is the traveler.
pub spec fn Grant.shows(self, stored: Fields?, shown: Fields?) -> Bool {
  not (shown is some(fields) and fields.is_empty()) and every name: FieldName {
    shown?.get(name) == if @allows(name) { stored?.get(name) } else { none }
  }
}

// A consumer's name can be longer than a table's key. So a row is keyed by the start of a name, and
// has the list of each consumer whose name starts that way.
pub type Grants { lists: store.Table<Text, Map<Consumer, Set<FieldName>>> = store.Table() }

pub Grants is store.Tables

pub fn empty() -> Grants { Grants {} }

fn key_of(consumer: Consumer) -> Text { consumer.first_bytes(1_000) }

pub fn Grants.get(self, consumer: Consumer) -> Grant {
  row = @lists.get(key_of(consumer)) else return :all
  :only(row.get(consumer) else return :all)
}

pub fn Grants.set(edit self, consumer: Consumer, grant: Grant) {
  // It replaces this consumer's grant, and no other's.
  claim every who: Consumer {
    identical(@get(who), if who == consumer { grant } else { (old self).get(who) })
  }

  key = key_of(consumer)
  var row = @lists.get(key) else Map()
  match grant {
    :all => row.swap_remove(consumer)
    :only(fields) => row[consumer] = fields
  }

  if row.is_empty() { @lists.remove(key) } else { @lists.put(key, row) }
}

// A grant as GRANT and GRANTS write it.
pub data Entry is Json { consumer: Consumer, fields: EntryFields }

pub type Star = Text where it == "*"
pub type EntryFields = all(Star) | only(List<FieldName>)

pub EntryFields is Json { tag = :untagged }

pub data GrantList is Json { grants: List<Entry> }

// Lists the consumers that have a token or a list, in the order of their names.
pub fn Grants.list(self, with_tokens: [Consumer]) -> GrantList {
  var consumers = Set.of(with_tokens)
  for row in @lists.all() { consumers.extend(row.value().keys()) }
  GrantList { grants: consumers.keys().sorted().map(consumer => @entry_for(consumer)) }
}

fn Grants.entry_for(self, consumer: Consumer) -> Entry {
  match @get(consumer) {
    :all => Entry { consumer, fields: :all("*") }
    :only(fields) => Entry { consumer, fields: :only(fields.keys().sorted()) }
  }
}
