// Says what a pairing of two piles has to do for the entries that are alike. Only claims use this.
// `partners` has each first entry's partner in the second pile.
import ./amount { Amount }
import ./piles { Entry, NotedReceipt }

// The entries for one amount, or just those of them with one written note.
pub spec type Kind = amount(Amount) | noted(NotedReceipt)

pub spec fn Kind.has(self, entry: Entry?) -> Bool {
  match self {
    :amount(value) => entry?.amount == value
    :noted(receipt) => entry?.noted() == receipt
  }
}

pub spec fn is_one_to_one(partners: [Size?], first_size: Int, second_size: Int) -> Bool {
  partners.size == first_size and every at, partner in partners {
    if partner is some(other) {
      other < second_size
        and every rival in 0..partners.size { rival == at or partners[rival] != other }
    }
  }
}

// No kind of entry is left over in both piles.
pub spec fn pairs_every_kind(partners: [Size?], first: [Entry], second: [Entry]) -> Bool {
  every kind: Kind {
    not (is_left_in_first(kind, partners, first, second)
      and is_left_in_second(kind, partners, first, second))
  }
}

// Whether the first pile has an entry of this kind with no partner of its kind.
pub spec fn is_left_in_first(
  kind: Kind,
  partners: [Size?],
  first: [Entry],
  second: [Entry],
) -> Bool {
  any at, entry in first {
    kind.has(entry) and not (partners.get(at) is some(some(other)) and kind.has(second.get(other)))
  }
}

pub spec fn is_left_in_second(
  kind: Kind,
  partners: [Size?],
  first: [Entry],
  second: [Entry],
) -> Bool {
  any other, twin in second {
    kind.has(twin)
      and every at, partner in partners { partner != other or not kind.has(first.get(at)) }
  }
}
